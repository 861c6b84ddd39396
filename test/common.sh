# Shared by the scripts, which run the built program, $PROGRAM, in an empty folder.

# wait_for TEST...: waits up to a minute for the test to pass.
wait_for() {
  for _ in $(seq 1200); do
    if "$@"; then return; fi
    sleep 0.05
  done
  echo "still not true: $*"
  cat log
  exit 1
}

# swap TARGET LINK: retargets a link in one step.
swap() { ln -s "$1" "$2.new"; mv -T "$2.new" "$2"; }

reports() { grep -qsF -- "$1" out/rejected.txt; }
is_accepted() { [ ! -e out/rejected.txt ]; }
has_loads() { [ "$(wc -l < loads)" = "$1" ]; }
has_logged() { [ "$(grep -c "$2" log)" = "$1" ]; }
has_loaded() { [ "$(tail -n 1 loads 2> /dev/null)" = "$1" ]; }

write_programs() {
  # The checker names each line with "bad" in it.
  cat > check <<'END'
#!/bin/sh
! grep -Hn bad "$1"
END

  # The service adds a line to the file loads each time that it loads its settings.
  cat > service <<'END'
#!/bin/sh
load() { paste -s -d ';' "$LAST_GOOD_SETTINGS" >> loads; }
trap load HUP USR1
trap 'sleep 0.3; touch stopped; exit 0' TERM
echo $$ "$(umask)" "$@" > started
load
while :; do sleep 1 & wait $!; done
END
  chmod +x check service
}

# start_watcher ARGUMENT...: the rescan is too late to hide a change that no watch reported.
start_watcher() {
  "$PROGRAM" run --check ./check --out out --warm-up 500ms --rescan 1h "$@" 2>> log &
  watcher=$!
  trap 'kill $watcher 2> /dev/null || true; wait' EXIT
}

# run_under COMMAND: starts each watcher by way of that command.
run_under() {
  printf '#!/bin/sh\nexec %s "%s" "$@"\n' "$1" "$PROGRAM" > watcher
  chmod +x watcher
  PROGRAM=./watcher
}

exits_with() { status=0; wait $watcher || status=$?; [ $status = "$1" ]; }
stop_watcher() { kill $watcher; exits_with 143; }
kill_watcher() { kill -KILL $watcher; exits_with 137; }

# run_cases FUNCTION...: runs them side by side, each in a folder of its own, after the script's
# set_up.
run_cases() {
  jobs=
  for case in "$@"; do
    mkdir $case
    (cd $case; write_programs; set_up; $case) &
    jobs="$jobs $case:$!"
  done

  failed=0
  for job in $jobs; do
    wait "${job#*:}" || { echo "${job%:*} failed"; cat "${job%:*}/log"; failed=1; }
  done
  return $failed
}

write_programs
