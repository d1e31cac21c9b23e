#!/bin/sh
# Plays an afternoon against the real kernel: its reports, open files, renames and kill -9.
set -e

watcher= editor=
trap 'kill -9 $watcher $editor 2>/dev/null || true' EXIT

start() {
  "$PROGRAM" watch share --desk share/desk --quiet 3s --crash 1s --turn "$1" --poll 100ms \
    --rescan 1h 2>>log &
  watcher=$!
}

await() {
  for _ in $(seq 300); do
    if "$@" 2>/dev/null; then return; fi
    sleep 0.1
  done
  echo "gave up waiting for: $*"
  cat log share/desk/status.txt
  exit 1
}

board_has() { grep -qF -- "$1" share/desk/status.txt; }
notices_are() { [ "$(ls share/desk/notices | tr '\n' '|')" = "$1" ]; }

mkdir -p share/Finance
echo 1 >share/Finance/Budget.xlsx
start 1h
await board_has 'nobody is waiting'
echo Dee >'share/Finance/~$Budget.xlsx'
await board_has 'Finance/Budget.xlsx: open in Excel'

# These arrive within one tick of the disk's clock.
for person in Zoe Max Ann; do echo budget.xlsx >"share/desk/requests/$person.txt"; done
await board_has '3. Ann'
board_has '1. Zoe'

# Saves go on for longer than the quiet time, and the companion is away for nearly all of it.
for _ in $(seq 15); do
  rm 'share/Finance/~$Budget.xlsx'
  echo 2 >share/Finance/new.tmp
  mv share/Finance/Budget.xlsx share/Finance/old.tmp
  mv share/Finance/new.tmp share/Finance/Budget.xlsx
  rm share/Finance/old.tmp
  sleep 0.3
  echo Dee >'share/Finance/~$Budget.xlsx'
  notices_are ''
done

mv share/Finance/Budget.xlsx share/Finance/Final.xlsx
mv share/Finance share/Money
await board_has 'Money/Final.xlsx: open in Excel'
await grep -q 'renamed to Money/Final.xlsx' log
kill -9 $watcher
wait $watcher || true
start 1h
sleep 4
notices_are ''
rm 'share/Money/~$Budget.xlsx'
await notices_are 'Your turn - Zoe.txt|'

# Zoe's editor keeps the document open, and then crashes.
echo Zoe >'share/Money/.~lock.Final.xlsx#'
sleep 120 3<>share/Money/Final.xlsx &
editor=$!
await notices_are 'Turn taken - Zoe.txt|'
sleep 6
notices_are 'Turn taken - Zoe.txt|'
kill -9 $editor
await notices_are 'Turn taken - Zoe.txt|Your turn - Max.txt|'
grep -q 'probably free' 'share/desk/notices/Your turn - Max.txt'
[ "$(cat 'share/Money/.~lock.Final.xlsx#')" = Zoe ]

kill $watcher
wait $watcher
notices_are 'Turn taken - Zoe.txt|'
rm 'share/Money/.~lock.Final.xlsx#'
start 1s
await notices_are 'Turn passed - Ann.txt|Turn passed - Max.txt|Turn taken - Zoe.txt|'
[ "$(sed -n "s/.*it's \(.*\)'s turn/\1/p" log | uniq | tr '\n' ' ')" = 'Zoe Max Ann ' ]

# Dee's open document is renamed, and a new one takes its name at once.
kill $watcher
wait $watcher
rm share/desk/requests/*
echo 1 >share/Money/Rota.ods
echo Dee >'share/Money/.~lock.Rota.ods#'
start 1h
await board_has 'Money/Rota.ods: open in LibreOffice'
mv share/Money/Rota.ods share/Money/Old.ods
echo 2 >share/Money/Rota.ods
echo old.ods >share/desk/requests/Eve.txt
await notices_are 'Please check - Eve.txt|'
sleep 4
board_has 'Money/Old.ods: uncertain'
rm 'share/Money/.~lock.Rota.ods#'
await notices_are 'Your turn - Eve.txt|'
