#!/usr/bin/env python3
"""Checks that the first restoration in README.md, and each answer to it, prints what's shown there."""
import re
from pathlib import Path

from command import run

readme = (Path(__file__).parent.parent / "README.md").read_text()
restoration, *answers = re.findall(r"```json\n(.*?)```", readme, re.DOTALL)
statement, *beginnings = re.findall(r"```text\n(.*?)```", readme, re.DOTALL)

assert run(restoration) == statement

assert len(answers) == len(beginnings) > 0
for answer, beginning in zip(answers, beginnings):
    assert run(restoration.replace('"answers": []', answer)).startswith(beginning), answer
