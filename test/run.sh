#!/bin/sh
# A service's life, with real links, inotify, processes and signals.
set -eu
. "$(dirname "$0")/common.sh"
here=$(pwd -P)

mkdir -p v1 v2 v3 links conf.d
echo 'port = 81' > v1/site.conf
echo 'port = 82' > v2/site.conf
printf '# Not ready\nport = bad\n' > v3/site.conf
ln -s ../v1 links/blue
ln -s links/blue current
printf 'port = 1\ninclude current/site.conf\ninclude conf.d/*.conf\n' > app.conf

start_watcher --settings app.conf ./service --flag 'two words'
wait_for has_loaded 'port = 81'
[ "$(cut -d ' ' -f 2- started)" = "$(umask) --flag two words" ]
[ "$(stat -c %a out/settings.conf)" = 600 ]
chmod 640 out/settings.conf

# Neither of these changes an effective value, as the list of loads shows at the end.
echo '# A comment' >> app.conf
sed -i 's/port = 1/port = 2/' app.conf
sleep 1

swap ../v2 links/blue
wait_for has_loaded 'port = 82'

# The link in the middle of the chain is retargeted while the settings are broken in three ways.
swap ../v3 links/blue
wait_for reports "$here/v3/site.conf:2: port: port = bad"
swap ../v4 links/blue
wait_for reports "app.conf:2: can't read current/site.conf: the link $here/links/blue leads to"
swap blue links/blue
wait_for reports 'is in a loop'
[ "$(cat out/settings.conf)" = 'port = 82' ]
swap ../v1 links/blue
wait_for has_loaded 'port = 81'
wait_for is_accepted

# A folder is replaced by another of the same name, and the new one is watched.
rm -r v1
wait_for reports "doesn't exist"
mkdir v1
echo 'port = 83' > v1/site.conf
wait_for has_loaded 'port = 83'
ln v1/site.conf links/hard
echo 'port = 84' > links/hard
wait_for has_loaded 'port = 84'

# Half of a file would pass the checker.
exec 3> conf.d/slow.conf
echo 'a = 1' >&3
wait_for reports 'slow.conf is still open for writing'
echo 'b = 2' >&3
exec 3>&-
wait_for has_loaded 'a = 1;b = 2;port = 84'

mkfifo conf.d/pipe.conf
wait_for reports "pipe.conf isn't a regular file"
[ "$(stat -c %a out/settings.conf)" = 640 ]

# If the watcher is killed, the service still gets to stop in good order.
kill_watcher
wait_for test -e stopped
rm stopped

# The settings are still broken, so the next run starts on the last good ones.
start_watcher --settings app.conf --signal usr1 ./service
wait_for has_loads 7
rm conf.d/*
wait_for has_loaded 'port = 84'
stop_watcher
[ -e stopped ]

diff - loads <<'END'
port = 81
port = 82
port = 81
port = 83
port = 84
a = 1;b = 2;port = 84
a = 1;b = 2;port = 84
port = 84
END

# The watcher exits as its service does.
status=0
"$PROGRAM" run --settings app.conf --check ./check --out out sh -c 'exit 7' 2>> log || status=$?
[ $status = 7 ]

# The links that the shell took to the working folder are on the way to the settings too.
(
  cd current
  exec "$PROGRAM" run --settings site.conf --check "$here/check" --out "$here/out" \
    --warm-up 1ms --rescan 1h sh -c 'trap "exit 0" HUP; touch "$0"; sleep 60 & wait' "$here/ready"
) 2>> log &
watcher=$!
wait_for test -e ready
swap v2 current
wait_for grep -q 'port = 82' out/settings.conf
wait $watcher
