#!/bin/sh
# Tests the output and exit codes of the built program, $PROGRAM. It runs in an empty folder.
set -eu

# Runs a command, saves what it prints in the files out and err, and checks its exit code.
expect_exit() {
  expected_code=$1
  shift
  code=0
  "$@" > out 2> err || code=$?
  if [ "$code" != "$expected_code" ]; then
    echo "$*: expected exit code $expected_code, but got $code: $(cat err)"
    exit 1
  fi
}

expect_text() {
  grep -qF -- "$2" "$1" || { echo "expected '$2' in $1, but got: $(cat "$1")"; exit 1; }
}

printf 'Turku  23.50  tunnin  1.50\nLieto    |    välein    |\nAura    0.15          2.15\n' > in
expect_exit 0 "$PROGRAM" journeys in
diff - out <<'END'
journey,line,trip,days,page,source,stop,arrival,departure
1,,,Mon-Sun,1,printed,Turku,23:50,23:50
1,,,Mon-Sun,1,printed,Aura,24:15,
2,,,Mon-Sun,1,repeat,Turku,24:50,24:50
2,,,Mon-Sun,1,repeat,Aura,25:15,
3,,,Mon-Sun,1,printed,Turku,25:50,25:50
3,,,Mon-Sun,1,printed,Aura,26:15,
END

expect_exit 2 "$PROGRAM" journeys missing
expect_text err 'no such file or folder'

expect_exit 0 "$PROGRAM" --help
expect_text out usage
