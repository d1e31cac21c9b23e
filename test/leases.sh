#!/bin/sh
# A program that won't give up its lease on a file, which only the real kernel can show.
set -e
. "$(dirname "$0")/helpers.sh"

# This gives up well before the kernel would break a lease, which takes 45 seconds.
await_seconds=10

line_is() { [ "$(sed -n '/^Budget/,/^Rota/s/^  //p' desk/status.txt | tr '\n' ' ')" = "$1 " ]; }
signed() { printf '%55s\003\000%s\000%s\000%s\000' '' "$@"; }

# Takes a write lease on a file, and keeps it until `release`.
lease() {
  rm -f leased
  python3 -c '
import fcntl, os, signal, sys, time
signal.signal(signal.SIGIO, signal.SIG_IGN)
file = os.open(sys.argv[1], os.O_RDONLY)
for _ in range(500):
    try:
        fcntl.fcntl(file, fcntl.F_SETLEASE, fcntl.F_WRLCK)
        open("leased", "w").close()
        break
    except BlockingIOError:  # The watcher has it open.
        time.sleep(0.01)
time.sleep(60)' "$1" &
  other=$!
  await test -e leased
}

release() { kill $other; wait $other 2>/dev/null || true; }

# Dee has Budget.xlsx open, Bob waits for it, and Ann has the turn for Rota.xlsx.
begin() {
  if [ -n "$watcher" ]; then stop; fi
  rm -rf share desk log
  mkdir -p share desk/requests
  touch share/Budget.xlsx share/Rota.xlsx
  signed D e e >'share/~$Budget.xlsx'
  ask Bob Budget.xlsx
  ask Ann Rota.xlsx
  start --quiet 2s
  await notices_are 'Your turn - Ann.txt'
}

for file in share/Budget.xlsx 'share/~$Budget.xlsx' desk/requests/Bob.txt \
  'desk/notices/Your turn - Ann.txt'; do
  begin
  lease "$file"
  sleep 0.5
  signed R o y >'share/~$Rota.xlsx'
  await notices_are 'Place kept - Ann.txt'
  await board_has 'Budget.xlsx: open in Excel by Dee'
  line_is '1. Bob'
  timeout 10 "$PROGRAM" look share | grep -q '^Budget.xlsx: open in Excel'
  release
done

# The desk's own files can't be replaced while they're leased, but a notice is still taken back.
for file in desk/status.txt desk/state.json; do
  begin
  lease $file
  sleep 0.5
  touch share/Other.xlsx 'share/~$Other.xlsx'
  sleep 0.5
  signed R o y >'share/~$Rota.xlsx'
  await test ! -e 'desk/notices/Your turn - Ann.txt'
  release
  await notices_are 'Place kept - Ann.txt'
done

# A leased request keeps its place for longer than the quiet time, and a new one joins late.
lease desk/requests/Bob.txt
ask Cy Budget.xlsx
sleep 3
release
await line_is '1. Bob 2. Cy'
echo Budget.xlsx >Eve.txt
lease Eve.txt
mv Eve.txt desk/requests
ask Flo Budget.xlsx
await line_is '1. Bob 2. Cy 3. Flo'
release
await line_is '1. Bob 2. Cy 3. Flo 4. Eve'

# A leased document is held.
lease share/Budget.xlsx
rm 'share/~$Budget.xlsx'
await board_has 'Budget.xlsx: busy, or not yet seen to be quiet'
sleep 3
notices_are 'Place kept - Ann.txt'
release
await board_has '  1. Bob has the turn'

# A colleague whose name a lease hides for the quiet time doesn't cost Ann her place.
begin
signed R o y >companion
lease companion
mv companion 'share/~$Rota.xlsx'
await board_has 'Rota.xlsx: open in Excel'
sleep 3
notices_are
release
await notices_are 'Place kept - Ann.txt'
await board_has 'Rota.xlsx: open in Excel by Roy'
