#!/bin/sh
# Runs the built program, $PROGRAM, on the example and on bad input.
set -eu
examples=$(dirname "$0")/../examples

expect_exit() {
  expected_code=$1
  shift
  code=0
  "$@" > out 2> err || code=$?
  if [ "$code" != "$expected_code" ]; then
    echo "$*: expected exit code $expected_code, but got $code: $(cat err)"
    exit 1
  fi
}

expect_exit 0 "$PROGRAM" "$examples/tower-clock.json"
diff "$examples/tower-clock.txt" out

echo '{}' > empty.json
expect_exit 1 "$PROGRAM" empty.json
expect_exit 2 "$PROGRAM" missing.json
expect_exit 2 "$PROGRAM" --no-such-option

# With its standard output closed, the statement is lost.
expect_exit 3 sh -c '"$0" "$1" >&-' "$PROGRAM" "$examples/tower-clock.json"
