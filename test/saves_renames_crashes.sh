#!/bin/sh
# A line is served in order through saves, renames, an editor's crash and the watcher's. This takes
# the real kernel's reports, open files and kill -9.
set -e
. "$(dirname "$0")/helpers.sh"

desk=share/desk
options='--quiet 3s --crash 1s --rescan 1h'

mkdir -p share/Finance
echo 1 >share/Finance/Budget.xlsx
start $options --turn 1h
await board_has 'No document is open, and nobody is waiting.'
echo Dee >'share/Finance/~$Budget.xlsx'
await board_has 'Finance/Budget.xlsx: open in Excel'

# These arrive within one tick of the disk's clock.
for person in Zoe Max Ann; do ask $person budget.xlsx; done
await board_has '  3. Ann'
board_has '  1. Zoe'

# Saves go on for longer than the quiet time, and the companion is away for nearly all of it.
for _ in $(seq 15); do
  rm 'share/Finance/~$Budget.xlsx'
  echo 2 >share/Finance/new.tmp
  mv share/Finance/Budget.xlsx share/Finance/old.tmp
  mv share/Finance/new.tmp share/Finance/Budget.xlsx
  rm share/Finance/old.tmp
  sleep 0.3
  echo Dee >'share/Finance/~$Budget.xlsx'
  notices_are
done

mv share/Finance/Budget.xlsx share/Finance/Final.xlsx
mv share/Finance share/Money
await board_has 'Money/Final.xlsx: open in Excel'
await grep -q 'renamed to Money/Final.xlsx' log
crash
start $options --turn 1h
sleep 4
notices_are
rm 'share/Money/~$Budget.xlsx'
await notices_are 'Your turn - Zoe.txt'

# Zoe's editor keeps the document open, and then crashes.
echo Zoe >'share/Money/.~lock.Final.xlsx#'
sleep 120 3<>share/Money/Final.xlsx &
other=$!
await notices_are 'Turn taken - Zoe.txt'
sleep 6
notices_are 'Turn taken - Zoe.txt'
kill -9 $other
await notices_are 'Turn taken - Zoe.txt' 'Your turn - Max.txt'
grep -q 'probably free' 'share/desk/notices/Your turn - Max.txt'
[ "$(cat 'share/Money/.~lock.Final.xlsx#')" = Zoe ]

stop
notices_are 'Turn taken - Zoe.txt'
rm 'share/Money/.~lock.Final.xlsx#'
start $options --turn 1s
await notices_are 'Turn passed - Ann.txt' 'Turn passed - Max.txt' 'Turn taken - Zoe.txt'
[ "$(sed -n "s/.*it's \(.*\)'s turn/\1/p" log | uniq | tr '\n' ' ')" = 'Zoe Max Ann ' ]

# Dee's open document is renamed, and a new one takes its name at once.
stop
rm share/desk/requests/*
echo 1 >share/Money/Rota.ods
echo Dee >'share/Money/.~lock.Rota.ods#'
start $options --turn 1h
await board_has 'Money/Rota.ods: open in LibreOffice'
mv share/Money/Rota.ods share/Money/Old.ods
echo 2 >share/Money/Rota.ods
ask Eve old.ods
await notices_are 'Please check - Eve.txt'
sleep 4
board_has 'Money/Old.ods: uncertain, as .~lock.Rota.ods# could belong to Old.ods or Rota.ods'
rm 'share/Money/.~lock.Rota.ods#'
await notices_are 'Your turn - Eve.txt'
