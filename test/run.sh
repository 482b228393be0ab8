#!/bin/sh
# Tests the output and exit codes of the built program, $PROGRAM. It runs in an empty folder.
set -eu

# Runs a command, saves what it prints in the files out and err, and checks its exit code.
expect_exit() {
  expected_code=$1
  shift
  code=0
  "$@" > out 2> err || code=$?
  if [ "$code" != "$expected_code" ]; then
    echo "$*: expected exit code $expected_code, but got $code: $(cat err)"
    exit 1
  fi
}

expect_text() {
  grep -qF -- "$2" "$1" || { echo "expected '$2' in $1, but got: $(cat "$1")"; exit 1; }
}

list_frame() {
  printf '{"sprites": [{"name": "ramp", "appearances": 2, "frames": ["%s"]}]}' "$1" > art/sprites.json
}

mkdir -p art/ramp
printf '####\n###.\n##..\n#...\n' > art/ramp/1.txt
list_frame ramp/1.txt

expect_exit 0 "$PROGRAM" art --budget 8 --corner-cost 1
expect_text out '0,0 4,0 4,1 1,4 0,4'

expect_exit 1 "$PROGRAM" art --budget 3 --corner-cost 1
expect_text err 'need 4 corners'

expect_exit 2 "$PROGRAM" missing --budget 8 --corner-cost 1
expect_text err 'no such file or folder'

if [ -w /dev/full ]; then
  expect_exit 3 sh -c '"$0" art --budget 8 --corner-cost 1 > /dev/full' "$PROGRAM"
  expect_text err 'the output is incomplete'
fi

list_frame "$(pwd -P)/art/ramp/1.txt"
expect_exit 0 "$PROGRAM" art --budget 8 --corner-cost 1
expect_text out '0,0 4,0 4,1 1,4 0,4'

# A link can't lead to a mask outside the folder, however it's spelled.
mv art/ramp/1.txt outside.txt
ln -s ../../outside.txt art/ramp/1.txt
for frame in ramp/1.txt ./ramp//1.txt "$(pwd -P)/art/ramp/1.txt"; do
  list_frame "$frame"
  expect_exit 2 "$PROGRAM" art --budget 8 --corner-cost 1
  expect_text err 'access is denied'
done

expect_exit 0 "$PROGRAM" --help
expect_text out usage
expect_text out '--padding PIXELS'
