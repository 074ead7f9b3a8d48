#!/bin/sh
# Output that's lost to a full disk has to exit with 3, and say so.
set -eu

if [ ! -c /dev/full ]; then
  echo "there's no /dev/full" > "$SKIP_FILE"
  exit 0
fi

check() {
  code=0
  "$PROGRAM" "$@" > /dev/full 2> errors || code=$?
  echo "$* exited with $code"
  [ "$code" = 3 ]
  grep -q '^refill: the output is incomplete: ' errors
}

check --help
