#!/bin/sh
# Editors' names on a real disk: companions that could hang a reader, and a colleague who slips in.
set -e
. "$(dirname "$0")/helpers.sh"

options='--quiet 3s --rescan 1h'

mkdir share
touch share/Budget.xlsx share/Huge.xlsx share/Link.xlsx share/Pipe.xlsx
printf '%55s\003\000D\000e\000e\000' '' >share/dee
cp share/dee 'share/~$Huge.xlsx'
truncate -s 100G 'share/~$Huge.xlsx'
ln -s dee 'share/~$Link.xlsx'
mkfifo 'share/~$Pipe.xlsx'
[ "$(timeout 30 "$PROGRAM" look share)" = 'Huge.xlsx: open in Excel by Dee
Link.xlsx: open in Excel
Pipe.xlsx: open in Excel' ]

start $options
await board_has 'Pipe.xlsx: open in Excel'
ask Ann Budget.xlsx
await notices_are 'Your turn - Ann.txt'
: >'share/~$Budget.xlsx'
await notices_are
cat share/dee >>'share/~$Budget.xlsx'
await notices_are 'Place kept - Ann.txt'

crash
rm desk/status.txt
start $options
await board_has 'Budget.xlsx: open in Excel by Dee'
notices_are 'Place kept - Ann.txt'
rm 'share/~$Budget.xlsx'
await notices_are 'Your turn - Ann.txt'
grep -qxF 'Budget.xlsx is free (last closed by Dee).' 'desk/notices/Your turn - Ann.txt'
mv share/Budget.xlsx share/Final.xlsx
await board_has 'Final.xlsx: free (last closed by Dee)'
