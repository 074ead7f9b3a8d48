#!/bin/sh
# Output that's lost to a full disk has to exit with 3, and say so.
set -eu

if [ ! -c /dev/full ]; then
  echo "there's no /dev/full" > "$SKIP_FILE"
  exit 0
fi

check() {
  code=0
  "$PROGRAM" "$@" > /dev/full 2> errors || code=$?
  echo "$* exited with $code"
  [ "$code" = 3 ]
  grep -q '^refill: the output is incomplete: ' errors
}

printf 'capacity 1\nstart Depot\nstop Depot: 1 at 100%%\n' > round

check --help
check -h
check round --help
check round
check --exact - < round
