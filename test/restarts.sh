#!/bin/sh
# A watcher starts while the last one's service is still there, with real processes.
set -eu
. "$(dirname "$0")/common.sh"

# The service holds a lock in place of a port, and exits with 1 if that's taken. After SIGTERM it
# stays until there's a file named go.
set_up() {
  cat > service <<'END'
#!/bin/sh
exec 9> port
flock -n 9 || { echo 'the port is taken' >> loads; exit 1; }
linger() { trap '' TERM; until [ -e go ]; do sleep 0.05; done; exit; }
load() { cat "$LAST_GOOD_SETTINGS" >> loads; }
trap load HUP
trap linger TERM
load
while :; do sleep 1 9>&- & wait $!; done
END
  echo 'a = 1' > app.conf
}

start() {
  start_watcher --settings app.conf --stop-timeout 50s "$@" ./service
  trap 'touch go; kill $watcher 2> /dev/null || true; wait' EXIT
}

# expect_wait OPTION...: a new watcher only starts its service once the old one has gone.
expect_wait() {
  loads=$(wc -l < loads)
  : > log
  start "$@"
  wait_for grep -q 'waiting\|started' log
  sleep 1
  has_logged 0 'started the service'
  touch go
  wait_for has_loads $((loads + 1))
  has_logged 1 waiting
  has_logged 1 'started the service'
}

a_kill_during_a_trial() {
  start --trial 2s
  wait_for has_logged 1 'passed their trial'
  echo 'a = 2' > app.conf
  wait_for has_loaded 'a = 2'
  kill_watcher
  expect_wait --trial 2s
  wait_for has_logged 1 'passed their trial'
  has_loaded 'a = 2'
  is_accepted
}

two_ctrl_cs() {
  run_under 'env --default-signal=INT'  # A script's & has Ctrl-C ignored.
  start
  wait_for has_loaded 'a = 1'
  kill -INT $watcher
  sleep 1
  kill -INT $watcher
  exits_with 130
  expect_wait
  has_loaded 'a = 1'
}

# The service itself ends at once. Its worker has left its session, and closed what it inherited.
a_worker_lingers() {
  mv service worker
  printf '#!/bin/bash\nsetsid ./worker 10>&- &\nwait\n' > service
  chmod +x service
  start
  wait_for has_loaded 'a = 1'
  kill_watcher
  expect_wait
  has_loaded 'a = 1'
}

the_folder_was_removed() {
  start
  wait_for has_loaded 'a = 1'
  rm -r out
  kill -HUP $watcher
  wait_for test -e out/settings.conf
  kill_watcher
  expect_wait
  has_loaded 'a = 1'
}

# Another process looks much like the service, and has the folder's files open.
nothing_is_left() {
  touch go
  start
  wait_for has_loaded 'a = 1'
  stop_watcher
  LAST_GOOD_SETTINGS=$(pwd -P)/out/settings.conf \
    bash -c 'exec sleep 60 3< out/last-good.lock 10< out/last-good.service.lock' &
  other=$!
  start
  wait_for has_loads 2
  has_logged 0 waiting
  kill $other
}

run_cases a_kill_during_a_trial two_ctrl_cs a_worker_lingers the_folder_was_removed nothing_is_left
