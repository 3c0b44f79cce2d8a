"""Runs the built command, $PROGRAM, for the scripts beside this file."""
import json
import os
import resource
import subprocess
from decimal import Decimal


def run(text, *options):
    """Returns what the command prints for this input. It has to succeed within a minute."""
    command = [os.environ["PROGRAM"], *options]
    return subprocess.run(command, input=text.encode(), stdout=subprocess.PIPE, check=True, timeout=60).stdout.decode()


def resettle(restoration):
    """Returns the settlement, with exact amounts."""
    return json.loads(run(json.dumps(restoration), "--json"), parse_float=Decimal)


def resettle_timed(restoration):
    """Returns the settlement and the command's CPU seconds. Amounts are floats, which are quicker to read."""
    before = resource.getrusage(resource.RUSAGE_CHILDREN).ru_utime
    output = run(json.dumps(restoration), "--json")
    seconds = resource.getrusage(resource.RUSAGE_CHILDREN).ru_utime - before
    return json.loads(output), seconds
