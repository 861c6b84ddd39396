#!/bin/sh
# The comments of --origins as a service gets them, with real processes and file names.
set -eu
. "$(dirname "$0")/common.sh"

D=$(pwd -P)
mkdir v1 v2 v3
printf 'port = 80\n# the site\ninclude cur/site.conf\nname = "a # b"\n' > app.conf
printf 'port = 8081\nmode = ok\n' > v1/site.conf
echo 'mode = fast' > v2/site.conf
echo 'mode = crash' > v3/site.conf
ln -s v1 cur
sed -i 's/>> loads; }$/>> loads; ! tail -n 1 loads | grep -q "mode = crash" || exit 3; }/' service

is_published() { [ "$(paste -s -d ';' out/settings.conf)" = "$1" ]; }

v1="# $D/v1/site.conf:2;mode = ok;# $D/app.conf:4;name = \"a # b\";# $D/v1/site.conf:1;port = 8081"
v2="# $D/v2/site.conf:1;mode = fast;# $D/app.conf:4;name = \"a # b\";# $D/app.conf:1;port = 80"
[ "$("$PROGRAM" show --origins app.conf | paste -s -d ';')" = "$v1" ]

start_watcher --settings app.conf --origins ./service
wait_for has_loaded "$v1"
swap v2 cur
wait_for has_loaded "$v2"

# A file's name can't add a setting, and needn't be UTF-8.
odd=$(printf 'a\nport = 1\n\377')
cp -r v2 "$odd"
swap "$odd" cur
wait_for is_published "# $D/a\\x0aport = 1\\x0a\\x{ff}/site.conf:1;${v2#*;}"
stop_watcher
has_loads 2

swap gone cur
start_watcher --settings app.conf ./service
wait_for has_loaded 'mode = fast;name = "a # b";port = 80'
stop_watcher

rm -r out loads
swap v1 cur
start_watcher --settings app.conf --origins --trial 3s ./service
wait_for grep -q 'the settings passed their trial' log
swap v3 cur
wait_for has_loads 3
has_loaded "$v1"
stop_watcher

echo oops >> app.conf
start_watcher --settings app.conf --origins --trial 3s ./service
earlier='# from an earlier run'
wait_for has_loaded "$earlier;mode = ok;$earlier;name = \"a # b\";$earlier;port = 8081"
