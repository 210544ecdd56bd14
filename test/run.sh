#!/bin/sh
# Tests the output and exit codes of the built program, $PROGRAM. It runs in an empty folder.
set -eu

# Runs a command, saves what it prints in the files out and err, and checks its exit code.
expect_exit() {
  expected_code=$1
  shift
  code=0
  "$@" > out 2> err || code=$?
  if [ "$code" != "$expected_code" ]; then
    echo "$*: expected exit code $expected_code, but got $code: $(cat err)"
    exit 1
  fi
}

expect_text() {
  grep -qF -- "$2" "$1" || { echo "expected '$2' in $1, but got: $(cat "$1")"; exit 1; }
}

mkdir logs
cat > logs/tickets.csv <<END
time,event,ticket,service,language,desk,replaces
2027-01-04 09:00,issued,A1,housing,Somali,,
2027-01-04 09:10,reissued,A2,,,,A1
2027-01-04 09:25,left,A2,,,,
END
echo time,event,desk,ticket,service > logs/desks.csv
echo time,event,interpreter,ticket,language > logs/interpreters.csv

expect_exit 1 "$PROGRAM" visits logs
expect_text out 'A1/A2  Somali    housing   09:00    09:25  left         25'
expect_text err '2027-01-04 has no rows'
expect_text err 'no visit is in English'

expect_exit 0 "$PROGRAM" visits logs --office-language ' Somali '
expect_text out 'A1/A2  Somali    housing   09:00    09:25  left         25'

expect_exit 2 "$PROGRAM" visits logs --office-language ' '
expect_text err "can't be blank"

expect_exit 2 "$PROGRAM" visits missing
expect_text err 'no such file or folder'

expect_exit 2 "$PROGRAM" totals logs

if [ -w /dev/full ]; then
  expect_exit 3 sh -c '"$PROGRAM" visits logs > /dev/full'
  expect_text err 'the output is incomplete'
fi

expect_exit 0 "$PROGRAM" --help
expect_text out usage
