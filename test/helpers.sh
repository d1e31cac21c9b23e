# What the shell scripts share. Each of them reads this in, and may then change these settings.
desk=desk
await_seconds=30

# `other` is for any second process that a script starts.
watcher= other=
trap 'kill -9 $watcher $other 2>/dev/null || true' EXIT

# Starts the watcher on ./share, with these options as well.
start() {
  "$PROGRAM" watch share --desk $desk --poll 100ms "$@" 2>>log &
  watcher=$!
}

stop() { kill $watcher; wait $watcher; }
crash() { kill -9 $watcher; wait $watcher || true; }

# Tries a command until it succeeds.
await() {
  for _ in $(seq $((await_seconds * 10))); do
    if "$@" 2>/dev/null; then return; fi
    sleep 0.1
  done
  echo "gave up waiting for: $*"
  cat log $desk/status.txt
  exit 1
}

ask() { echo "$2" >"$desk/requests/$1.txt"; }

# Whether this is a whole line of the board.
board_has() { grep -qxF -- "$1" $desk/status.txt; }

# Whether these, in order, are all the notices.
notices_are() { [ "$(ls $desk/notices)" = "$(printf '%s\n' "$@")" ]; }
