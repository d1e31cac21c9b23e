#!/bin/sh
# What needs a real disk's dates and the kernel's reports: an untraced rename, and left-out folders.
set -e
. "$(dirname "$0")/helpers.sh"

options='--skip hr --quiet 1s --rescan 1h'

mkdir -p share/HR share/.recycle
for name in Old.ods A.ods .~lock.A.ods# HR/Secret.ods HR/.~lock.Secret.ods#; do
  echo 1 >share/$name
done
start $options
await board_has 'A.ods: open in LibreOffice'
ask Ann A.ods
await board_has '  1. Ann'
crash

# The saved copy has an old date, so only its ctime shows that it's new.
echo 2 >share/saved.tmp
touch -d 2001-01-01 share/saved.tmp
mv share/saved.tmp share/A.ods
mv share/A.ods share/B.ods
start $options
ask Bob B.ods
ask Cy Old.ods
await board_has 'B.ods: uncertain, as .~lock.A.ods# could belong to A.ods or B.ods'
await board_has '  1. Cy has the turn'
rm share/.~lock.A.ods#
await board_has '  1. Bob has the turn'
[ "$(grep -c "Bob's turn" log)" = 1 ]

for folder in .recycle HR; do
  mv share/Old.ods "share/$folder/Secret copy.ods"
  await board_has 'Old.ods: not found'
  mv "share/$folder/Secret copy.ods" share/Old.ods
  await board_has '  1. Cy has the turn'
done
if grep -q Secret log desk/state.json desk/status.txt desk/notices/*; then exit 1; fi
