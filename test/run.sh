#!/bin/sh
# Tests the output and exit codes of the built program, $PROGRAM. It runs in an empty folder.
set -eu

# Takes an exit code, a text that has to be printed, and the program's arguments. None should
# take more than a few seconds.
expect() {
  expected_code=$1
  expected_text=$2
  shift 2
  code=0
  timeout 30 "$PROGRAM" "$@" > out 2>&1 || code=$?
  if [ "$code" != "$expected_code" ] || ! grep -qF -- "$expected_text" out; then
    echo "$*: expected exit code $expected_code and '$expected_text', but got $code:"
    head -c 2000 out
    exit 1
  fi
}

expect 0 '(n + 1)! - 1' 'k*k!'
expect 0 'n*(n + 1)/2' 'n - i' --from 0 --to 'n - 1'
expect 1 'Ruled out:' '1/k'
expect 2 "can't handle" 'k^k'
expect 3 'undefined at k = 5' '(k - 5)/(k - 5)'
expect 0 '(10000/10001)^(n - 10950)' '1.0001^(10950 - k)'
expect 0 '(8192*n + 2)!' '(4k + 1)*k!/(2k + 1)!' --to 4096n
expect 0 'usage' --help

# A formula or a verdict that couldn't be written doesn't pass for an answer.
if [ -e /dev/full ]; then
  for term in 'k' '1/k' 'k^300' '1/k^300'; do
    code=0
    "$PROGRAM" "$term" > /dev/full 2> out || code=$?
    if [ "$code" != 101 ] || ! grep -qF "couldn't write" out; then
      echo "$term on a full disk: expected exit code 101 and a message, but got $code"
      exit 1
    fi
  done

  # Nor is a value given if its sum couldn't be shown.
  code=0
  "$PROGRAM" k --at 'n = 3' > out 2> /dev/full || code=$?
  if [ "$code" != 101 ] || [ -s out ]; then
    echo "a value with standard error on a full disk: expected just exit code 101, but got $code"
    exit 1
  fi
fi
