#!/bin/sh
# Real checkers that misbehave. Only one that exits with 0 by itself, and in time, approves.
set -eu
. "$(dirname "$0")/common.sh"

cat > check <<'END'
#!/bin/sh
case $(cat "$1") in
  *hang*) trap 'exit 0' TERM; sleep 60 & echo $! > helper; wait ;;
  *crash*) kill -KILL $$ ;;
  *scribble*) echo 'do = unchecked' > "$1" ;;
  *linger*) sleep 120 & echo $! > helper ;;
esac
END

is_helper_gone() { ! kill -0 "$(cat helper)" 2> /dev/null; }

echo 'do = nothing' > app.conf
start_watcher --settings app.conf --check-timeout 3s ./service
wait_for has_loaded 'do = nothing'

echo 'do = hang' > app.conf
wait_for reports 'the checker took longer than 3s'

echo 'do = crash' > app.conf
wait_for reports 'the checker was killed by signal 9'
reports 'app.conf:1: do has changed'
has_loads 1

# What's published is what the checker was given, and not what it left in the file.
echo 'do = scribble' > app.conf
wait_for has_loaded 'do = scribble'

echo 'do = linger' > app.conf
wait_for has_loaded 'do = linger'
wait_for is_helper_gone
has_loads 3
