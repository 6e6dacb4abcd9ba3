#!/bin/sh
# Tests the output and exit codes of the built program, $PROGRAM. It runs in an empty folder.
set -eu

# Runs a command, saves what it prints in the files out and err, and checks its exit code.
expect_exit() {
  expected_code=$1
  shift
  code=0
  "$@" > out 2> err || code=$?
  if [ "$code" != "$expected_code" ]; then
    echo "$*: expected exit code $expected_code, but got $code: $(cat err)"
    exit 1
  fi
}

expect_text() {
  grep -qF -- "$2" "$1" || { echo "expected '$2' in $1, but got: $(cat "$1")"; exit 1; }
}

example="$(dirname "$0")/../examples/office.history"
cat > expected <<'END'
line 14: "re" suggests
  1.  Annual Report [rep]     150
  2.  Receipts [rec]          100
  3.  Revenue Forecast [rev]   50
line 19: "RÉ" suggests
  1.  Receipts [rec]         100
  2.  Résumé Template [res]    0
14 events, 405 lookups compared, no differences
END
expect_exit 0 "$PROGRAM" --top 3 "$example"
diff expected out
expect_exit 0 "$PROGRAM" --top 3 < "$example"
diff expected out

printf 'add 1 A\r\nadd 1 B\r\n' > twice
expect_exit 2 "$PROGRAM" twice
expect_text err 'line 2: an entry already has this id'

python3 -c 'print("add 1", "a" * 200_000)' > pasted
expect_exit 2 "$PROGRAM" pasted
expect_text err 'line 1: the name is too long'
diff /dev/null out

expect_exit 2 "$PROGRAM" missing
expect_text err 'no such file or folder'

expect_exit 0 "$PROGRAM" --help
expect_text out usage

# A module of one's own stays in the sandbox, and can't even read the files that are named.
for attempt in 'open("twice")' 'open("live.py")' 'open("made", "w")' 'os.fork()' \
  'socket.create_server(("127.0.0.1", 0))'; do
  echo "import os, socket; $attempt" > live.py
  expect_exit 3 "$PROGRAM" --module live.py twice
  expect_text err 'start: the old module failed: "PermissionError'
done

# What a module has buffered, or prints as it exits, goes to standard error too.
cat - "$(dirname "$0")/../legacy/autocomplete.py" > live.py <<'END'
import atexit, io, sys
sys.stdout = io.TextIOWrapper(sys.stdout.buffer, encoding="utf-8")
print("loading")
atexit.register(print, "exiting")
END
expect_exit 0 "$PROGRAM" --module live.py --top 3 "$example"
diff expected out
expect_text err loading
expect_text err exiting

# A module that ends its process fails. No Stet test can show that, since it would fail there too.
echo 'import os; os._exit(0)' > live.py
expect_exit 3 "$PROGRAM" --module live.py "$example"
diff /dev/null out
expect_text err 'start: the old module failed: "its process ended"'
