#!/bin/sh
# A large office: 50,000 documents in 500 folders, with 500 open and 1,000 people waiting. Then more
# changes come at once than the kernel can report. At last, a colleague slips in on every turn.
set -e

watcher=
trap 'kill -9 $watcher 2>/dev/null || true' EXIT

await_count() {
  for _ in $(seq 240); do
    if [ "$(cat $3 2>/dev/null | grep -c -- "$2")" = "$1" ]; then return; fi
    sleep 0.5
  done
  echo "gave up waiting for $1 of: $2"
  tail log
  exit 1
}

mkdir -p share desk/requests
for team in $(seq 500); do
  mkdir share/$team
  for n in $(seq 99) "Plan$team" "~\$Plan$team"; do : >"share/$team/$n.xlsx"; done
done
[ "$("$PROGRAM" look share | grep -c 'open in Excel')" = 500 ]

for person in first second; do
  for team in $(seq 500); do echo "plan$team.xlsx" >desk/requests/$person$team; done
done
"$PROGRAM" watch share --desk desk --quiet 2s --turn 1h --rescan 1h 2>log &
watcher=$!
await_count 500 '2. second' desk/status.txt

kill -STOP $watcher
for team in $(seq 500); do
  for n in $(seq 99); do echo saved >share/$team/$n.xlsx; done
done
rm share/*/'~$'*
: >'share/7/~$42.xlsx'
kill -CONT $watcher
await_count 500 '1. first.* has the turn' desk/status.txt
await_count 1 '7/42.xlsx: open in Excel' desk/status.txt
[ "$(ls desk/notices | wc -l)" = 500 ]

for team in $(seq 500); do
  printf 'Dee Smith,%4085s;' '' >"share/$team/.~lock.Plan$team.xlsx#"
done
await_count 500 'open in LibreOffice by Dee Smith' desk/status.txt
[ "$(ls desk/notices | grep -c '^Place kept - first')" = 500 ]
rm share/*/.~lock.*
await_count 500 'free (last closed by Dee Smith)' desk/status.txt
