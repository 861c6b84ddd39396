#!/bin/sh
# A service that ignores SIGTERM is killed after --stop-timeout.
set -eu
. "$(dirname "$0")/common.sh"

echo 'a = 1' > app.conf
start_watcher --settings app.conf --stop-timeout 1s sh -c 'trap "" TERM; echo $$ > started; sleep 60'
wait_for test -s started
kill $watcher
wait_for grep -q 'the service was killed by signal 9' log
if kill -0 "$(cat started)" 2> /dev/null; then exit 1; fi
