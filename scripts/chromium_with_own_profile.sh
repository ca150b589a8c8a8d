#!/bin/sh
# Starts $REAL_CHROME for test/play.sh, with its profile in a new temporary folder.
#
# Stet's screenshot script deletes the profile that it named as soon as it's done. On a busy machine
# Chromium may still be writing there, and the script then fails with ENOTEMPTY. So this leaves that
# folder empty. The new one is in the test's $TMPDIR, which `stet test` clears away.
profile=$(mktemp -d) || exit
for argument; do
  shift
  case $argument in --user-data-dir=*) argument=--user-data-dir=$profile ;; esac
  set -- "$@" "$argument"
done
exec "$REAL_CHROME" "$@"
