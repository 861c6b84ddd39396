#!/bin/sh
# A program keeps rewriting a file in place, with the same two values. Half of it passes the checker.
set -eu
. "$(dirname "$0")/common.sh"

# The other files make a reading last long enough for a rewrite to start, or end, during it.
mkdir before after
for n in $(seq 150); do touch before/$n after/$n; done
printf 'include before/*\ninclude part.conf\ninclude after/*\n' > app.conf
printf 'a = 1\nb = 1\n' > part.conf

start_watcher --settings app.conf --settle 1ms ./service
wait_for has_loaded 'a = 1;b = 1'

for _ in $(seq 600); do
  { echo 'a = 1'; sleep 0.002; echo 'b = 1'; } > part.conf
  sleep 0.001
done

for _ in $(seq 20000); do printf 'a = 1\nb = 1\n' > part.conf; done

printf 'a = 2\nb = 2\n' > part.conf
wait_for has_loaded 'a = 2;b = 2'
diff - loads <<'END'
a = 1;b = 1
a = 2;b = 2
END

# A script rewrites a file line by line, and its first lines change no value.
stop_watcher
rm loads
printf 'auth = off\ninclude site.conf\n' > app.conf
echo 'auth = on' > site.conf

start_watcher --settings app.conf --settle 1s ./service
wait_for has_loaded 'auth = on'
: > site.conf
for i in $(seq 20); do echo "# note $i" >> site.conf; sleep 0.1; done
echo 'auth = on' >> site.conf
sleep 3
has_loads 1

# This one goes on until it's reported.
stop_watcher
start_watcher --settings app.conf --settle 500ms ./service
wait_for has_loads 2
: > site.conf
add_until_reported() { echo 'auth = off' >> site.conf; reports 'keeps changing'; }
wait_for add_until_reported
reports "$(pwd -P)/site.conf"
echo 'auth = on' >> site.conf
wait_for is_accepted
has_loads 2
