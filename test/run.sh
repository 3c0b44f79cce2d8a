#!/bin/sh
# Runs the built program, $PROGRAM, on the example and on bad input.
set -eu
examples=$(dirname "$0")/../examples

expect_exit() {
  expected_code=$1
  shift
  code=0
  "$@" > out 2> err || code=$?
  if [ "$code" != "$expected_code" ]; then
    echo "$*: expected exit code $expected_code, but got $code: $(cat err)"
    exit 1
  fi
}

expect_exit 0 "$PROGRAM" "$examples/tower-clock.json"
diff "$examples/tower-clock.txt" out

echo '{}' > empty.json
expect_exit 1 "$PROGRAM" empty.json
expect_exit 2 "$PROGRAM" missing.json
expect_exit 2 "$PROGRAM" --no-such-option

for option in --help -h; do
  expect_exit 0 "$PROGRAM" "$option"
  diff - out <<END
usage: resettle [options] [FILE]
Resettles a restoration's funding after its work has changed.
  FILE    the restoration, as JSON (default: standard input)
  --json  print JSON in place of a statement
  -h, --help
END
done

# Whatever it prints is lost if its standard output is closed, or on a full disk.
for option in -- --json --help -h; do
  for lost in '>&-' '> /dev/full'; do
    expect_exit 3 sh -c '"$0" "$1" "$2" '"$lost" "$PROGRAM" "$option" "$examples/tower-clock.json"
    grep -q '^resettle: the output is incomplete' err
  done
done
