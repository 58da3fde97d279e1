#!/bin/sh
# Tests the output and exit codes of the built program, $PROGRAM. It runs in an empty folder.
set -eu

# Runs a command, saves what it prints in the files out and err, and checks its exit code.
expect_exit() {
  expected_code=$1
  shift
  code=0
  "$@" > out 2> err || code=$?
  if [ "$code" != "$expected_code" ]; then
    echo "$*: expected exit code $expected_code, but got $code: $(cat err)"
    exit 1
  fi
}

expect_text() {
  grep -qF -- "$2" "$1" || { echo "expected '$2' in $1, but got: $(cat "$1")"; exit 1; }
}

printf 'Turku  23.50\nLieto    |\nAura    0.15\n' > in
expect_exit 0 "$PROGRAM" journeys in
diff - out <<'END'
journey,line,trip,days,page,stop,arrival,departure
1,,,Mon-Sun,1,Turku,23:50,23:50
1,,,Mon-Sun,1,Aura,24:15,
END

expect_exit 2 "$PROGRAM" journeys missing
expect_text err 'no such file or folder'

expect_exit 0 "$PROGRAM" --help
expect_text out usage
