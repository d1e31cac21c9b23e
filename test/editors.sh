#!/bin/sh
# Editors' names on a real disk: companions that could hang a reader, and a colleague who slips in.
set -e

watcher=
trap 'kill -9 $watcher 2>/dev/null || true' EXIT

start() {
  "$PROGRAM" watch share --desk desk --quiet 3s --poll 100ms --rescan 1h 2>>log &
  watcher=$!
}

await() {
  for _ in $(seq 300); do
    if "$@" 2>/dev/null; then return; fi
    sleep 0.1
  done
  echo "gave up waiting for: $*"
  cat log desk/status.txt
  exit 1
}

board_has() { grep -qxF -- "$1" desk/status.txt; }
notices_are() { [ "$(ls desk/notices)" = "$1" ]; }

mkdir share
touch share/Budget.xlsx share/Huge.xlsx share/Link.xlsx share/Pipe.xlsx
printf '%55s\003\000D\000e\000e\000' '' >share/dee
cp share/dee 'share/~$Huge.xlsx'
truncate -s 100G 'share/~$Huge.xlsx'
ln -s dee 'share/~$Link.xlsx'
mkfifo 'share/~$Pipe.xlsx'
[ "$(timeout 30 "$PROGRAM" look share)" = 'Huge.xlsx: open in Excel by Dee
Link.xlsx: open in Excel
Pipe.xlsx: open in Excel' ]

start
await board_has 'Pipe.xlsx: open in Excel'
echo Budget.xlsx >desk/requests/Ann.txt
await notices_are 'Your turn - Ann.txt'
: >'share/~$Budget.xlsx'
await notices_are ''
cat share/dee >>'share/~$Budget.xlsx'
await notices_are 'Place kept - Ann.txt'

kill -9 $watcher
wait $watcher || true
rm desk/status.txt
start
await board_has 'Budget.xlsx: open in Excel by Dee'
notices_are 'Place kept - Ann.txt'
rm 'share/~$Budget.xlsx'
await notices_are 'Your turn - Ann.txt'
grep -qxF 'Budget.xlsx is free (last closed by Dee).' 'desk/notices/Your turn - Ann.txt'
mv share/Budget.xlsx share/Final.xlsx
await board_has 'Final.xlsx: free (last closed by Dee)'
