#!/bin/sh
# Trials and going back, with real processes and signals. src/scenes has their exact timing.
set -eu
. "$(dirname "$0")/common.sh"

write() { printf 'port = %s\nmode = %s\n' "${2:-1}" "$1" > new; mv new app.conf; }
modes_are() { [ "$(cut -d ' ' -f 2 loads 2> /dev/null | xargs)" = "$*" ]; }
has_services() { [ "$(cut -d ' ' -f 1 loads | uniq | wc -l)" = "$1" ]; }
has_passes() { has_logged "$1" 'the settings passed their trial'; }
service_id() { tail -n 1 loads | cut -d ' ' -f 1; }
start() { start_watcher --settings app.conf --trial $trial --health ./health ./service; }

set_up() {
  trial=2s
  cat > service <<'END'
#!/bin/sh
load() {
  mode=$(sed -n 's/^mode = //p' "$LAST_GOOD_SETTINGS")
  echo $$ "$mode" >> loads
  if [ "$mode" = crash ]; then exit 3; fi
}
trap load HUP
load
while :; do sleep 1 & wait $!; done
END
  cat > health <<'END'
#!/bin/sh
echo "health has $# arguments"
! grep -q sick "$LAST_GOOD_SETTINGS"
END
  chmod +x health
}

trust_ok() { write ok; start; wait_for has_passes 1; }

a_crash_goes_back() {
  trust_ok
  write crash
  wait_for modes_are ok crash ok
  [ "$(head -n 1 out/rejected.txt)" = 'rejected: failed its trial: the service exited with 3' ]
  reports 'app.conf:2: mode has changed'
  grep -qx 'mode = ok' out/settings.conf
  [ "$(stat -c %a out/last-good.trials)" = 600 ]
  sed -i '1i # A comment' app.conf
  wait_for reports 'app.conf:3: mode has changed'
  modes_are ok crash ok
  has_services 2
  if grep waiting log; then exit 1; fi
}

sighup_lifts_a_bar() {
  trust_ok
  write sick
  wait_for modes_are ok sick ok
  reports 'rejected: failed its trial: the health program exited with 1'
  grep -q 'health has 0 arguments' log
  printf '#!/bin/sh\n' > health
  kill -HUP $watcher
  wait_for has_passes 2
  modes_are ok sick ok sick
  is_accepted
  has_services 1
}

a_killed_health_program_fails_the_values() {
  cat > health <<'END'
#!/bin/sh
if grep -q sick "$LAST_GOOD_SETTINGS"; then echo going; kill -KILL $$; fi
END
  trust_ok
  write sick
  wait_for modes_are ok sick ok
  grep -qx going log
  has_services 1
  diff - out/rejected.txt <<END
rejected: failed its trial: the health program was killed by signal 9
$(pwd -P)/app.conf:2: mode has changed
To try these values again, send the watcher SIGHUP.
END
}

even_under_nohup() { run_under nohup; sighup_lifts_a_bar; }

even_if_it_was_blocked() { run_under 'env --block-signal=HUP'; sighup_lifts_a_bar; }

# This and the next cases that act during a trial make it longer, for a slow machine.
replaced_values_are_not_trusted() {
  trial=6s
  trust_ok
  write a
  wait_for modes_are ok a
  write sick
  wait_for modes_are ok a sick ok
  has_logged 2 'health has'
  write a
  wait_for has_passes 2
}

bars_outlive_a_kill() {
  trust_ok
  write crash
  wait_for modes_are ok crash ok
  write sick
  wait_for modes_are ok crash ok sick ok
  kill_watcher
  write crash
  start
  wait_for modes_are ok crash ok sick ok ok
  reports 'failed its trial: the service exited with 3'
  write crash 2
  wait_for modes_are ok crash ok sick ok ok crash ok
  reports 'app.conf:1: port has changed'
  reports 'app.conf:2: mode has changed'
}

a_bad_edit_keeps_its_report() {
  trial=6s
  trust_ok
  write sick
  wait_for modes_are ok sick
  write bad
  wait_for modes_are ok sick ok
  wait_for reports 'rejected: the checker exited with 1'
  write sick
  wait_for reports 'rejected: failed its trial'
  modes_are ok sick ok
}

# A supervisor may signal the service too, as systemd does.
a_stop_fails_nothing() {
  trial=6s
  trust_ok
  write a
  wait_for modes_are ok a
  kill $watcher "$(service_id)"
  exits_with 143
  write bad
  start
  wait_for modes_are ok a ok
  write a
  wait_for has_passes 2
  modes_are ok a ok a
}

with_nothing_trusted_the_watcher_exits() {
  write crash
  for _ in 1 2; do start; exits_with 3; done
  trust_ok
  modes_are crash crash ok
  kill -KILL "$(service_id)"
  exits_with 137
}

run_without_trial() {
  write a
  start_watcher --settings app.conf ./service
  wait_for modes_are a
  stop_watcher
  write crash
}

an_earlier_run_is_trusted() {
  run_without_trial
  start
  wait_for modes_are a crash a
}

unless_the_checker_rejects_it() {
  run_without_trial
  printf '#!/bin/sh\n! grep -x "mode = a" "$1"\n' > check
  start
  exits_with 3
  modes_are a crash
}

# The service's main process ends, and its worker takes longer than the trial to follow.
a_slow_worker_hides_no_crash() {
  sed -i 's/^trap load HUP$/&\n(trap "" HUP TERM; sleep 60) \&/' service
  write ok
  start_watcher --settings app.conf --trial 2s --stop-timeout 4s ./service
  wait_for has_passes 1
  write crash
  wait_for modes_are ok crash ok
  has_passes 1
}

run_cases a_crash_goes_back sighup_lifts_a_bar a_killed_health_program_fails_the_values \
  even_under_nohup even_if_it_was_blocked replaced_values_are_not_trusted bars_outlive_a_kill \
  a_bad_edit_keeps_its_report a_stop_fails_nothing with_nothing_trusted_the_watcher_exits \
  an_earlier_run_is_trusted unless_the_checker_rejects_it a_slow_worker_hides_no_crash
