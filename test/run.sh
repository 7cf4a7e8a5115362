#!/bin/sh
# Tests the output and exit codes of the built program, $PROGRAM. It runs in an empty folder.
set -eu

# Runs the program with its standard error in the file err, and checks its exit code.
expect_exit() {
  expected_code=$1
  shift
  code=0
  "$PROGRAM" "$@" 2> err || code=$?
  if [ "$code" != "$expected_code" ]; then
    echo "$*: expected exit code $expected_code, but got $code: $(cat err)" >&2
    exit 1
  fi
}

cat > registry <<'END'
{"policy": {"permitted_grounds": ["not_on_account", "splits_group"]},
 "accounts": [{"carrier": "Oldtel", "id": "A", "holder": "Ann", "numbers": ["+4410..+4419"]}]}
END
cat > cases <<'END'
[{"id": "1", "request": {"carrier": "Oldtel", "account": "A", "name": "Ann", "date": "2027-02-01",
                         "numbers": ["+4410..+4415", "+4413..+4417"]}}]
END
printf 'Case "1"\n  May move: +4410..+4417\n' > expected

expect_exit 0 registry - < cases > out
diff expected out

expect_exit 2 missing cases
grep -q 'no such file or folder' err

if [ -w /dev/full ]; then
  expect_exit 3 registry cases > /dev/full
  grep -q 'the output is incomplete' err
fi
