#!/bin/sh
# Far more settings than a team would have: 5,000 files that each include the next, through a link,
# and 500,000 values.
set -eu
. "$(dirname "$0")/common.sh"

mkdir v1 v2
awk 'BEGIN {
  for (n = 0; n < 5000; n++) {
    file = "v1/" n ".conf"
    for (key = 0; key < 100; key++) print "part" n ".key" key " = " key > file
    print "include " (n + 1) ".conf" > file
    close(file)
  }
}'
echo 'include ../current/last.conf' > v1/5000.conf
echo 'z = 1' > v1/last.conf
echo 'z = 2' > v2/last.conf
ln -s v1 current

ends_with() { [ "$(tail -n 1 out/settings.conf 2> /dev/null)" = "$1" ]; }

start_watcher --settings v1/0.conf ./service
wait_for test -s loads
[ "$(wc -l < out/settings.conf)" = 500001 ]

swap v2 current
wait_for ends_with 'z = 2'
wait_for has_loads 2

echo 'part7.key7 = bad' >> v1/7.conf
wait_for reports 'v1/7.conf:102: part7.key7'

# A core dump or a log may be included by mistake. This dump takes no room on the disk.
cp v1/7.conf saved
truncate -s 64G v1/core
echo 'include core' >> v1/7.conf
wait_for reports "v1/7.conf:103: can't read core"
reports 'is larger than 64 MiB'
yes | head -c 60000000 > v1/log
mv v1/log v1/core
wait_for reports 'v1/core:1: expected NAME'
[ "$(wc -c < out/rejected.txt)" -lt 100000 ]
mv saved v1/7.conf
wait_for reports 'v1/7.conf:102: part7.key7'

# A checker may print without end.
printf '#!/bin/sh\nyes | head -c 200000000\nexit 3\n' > check
touch v1/7.conf
wait_for reports 'the checker exited with 3'
reports 'v1/7.conf:102: part7.key7 has changed'
has_loads 2

# A trial fails, and the record of all those values outlives the watcher.
stop_watcher
printf '#!/bin/sh\n' > check
printf '#!/bin/sh\n! grep -q bad "$LAST_GOOD_SETTINGS"\n' > health
chmod +x health
cp out/settings.conf trusted
for loads in 4 5; do
  start_watcher --settings v1/0.conf --trial 1s --health ./health ./service
  wait_for has_loads $loads
  wait_for reports 'failed its trial'
  reports 'v1/7.conf:102: part7.key7 has changed'
  cmp trusted out/settings.conf
  kill_watcher
done

# With long paths, the comments of --origins take settings.conf past 64 MiB. A start still goes by it.
long=$(printf 'release%.0s' $(seq 20))
mv v1 "$long"
ln -s "$long" v1
sed -i '$d' v1/7.conf
start_watcher --settings v1/0.conf --origins ./service
wait_for has_loads 6
[ "$(wc -c < out/settings.conf)" -gt $((64 << 20)) ]
grep -v '^#' out/settings.conf | cmp - trusted

printf '\nz = 2\n' > v2/last.conf
wait_for grep -q 'v2/last.conf:2$' out/settings.conf
"$PROGRAM" show --origins v1/0.conf | cmp - out/settings.conf
stop_watcher
has_loads 6

echo oops > v2/last.conf
start_watcher --settings v1/0.conf --origins ./service
wait_for has_loads 7
grep -vx '# from an earlier run' out/settings.conf | cmp - trusted
