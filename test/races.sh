#!/bin/sh
# A link is swapped as fast as it can be, while the watcher settles for as short a time as it can.
set -eu
. "$(dirname "$0")/common.sh"

for release in 1 2 3; do
  mkdir v$release
  for name in a b c; do echo "$name = $release" > v$release/$name; done
done
ln -s v1 current
printf 'include current/%s\n' a b c > app.conf

start_watcher --settings app.conf --settle 1ms ./service
wait_for has_loaded 'a = 1;b = 1;c = 1'

# Meanwhile another program keeps writing to the top file.
(for _ in $(seq 300); do echo '# A comment' >> app.conf; sleep 0.005; done) &
writer=$!
for _ in $(seq 400); do
  swap v2 current
  swap v1 current
done
wait $writer

swap v3 current
wait_for has_loaded 'a = 3;b = 3;c = 3'
if grep -vx 'a = \(.\);b = \1;c = \1' loads; then
  echo 'the service loaded a mix of two releases'
  exit 1
fi
