#!/bin/sh
# Adds to a trace, in a file or a pipe, while the built program, $PROGRAM, replays it.
set -eu

expect_same() {
  [ "$1" = "$2" ] || { echo "expected '$2', but got '$1'"; exit 1; }
}

echo 'A 0 4 rw' > one.map

# Replays a trace that ends with $1, appends $2 meanwhile, and sets `code`. The other arguments are
# the program's. It prints more than a pipe holds, so it can't reach the end before the append.
replay_while_appending() {
  { yes show | head -n 100000; printf '%b' "$1"; } > trace
  appended=$2
  shift 2
  {
    code=0
    "$PROGRAM" one.map "$@" 2> errors || code=$?
    echo "$code" > code
  } | { read -r _; printf '%b' "$appended" >> trace; cat > out; }
  code=$(cat code)
}

expect_growth() {
  expect_same "$code" 2
  expect_same "$(cat errors)" "mmio: $1: the trace grew during the replay, so its end wasn't run"
}

replay_while_appending 'write A 1\n' 'read A = 3\n' -q trace
expect_growth trace
expect_same "$(grep -c MISMATCH out)" 0

replay_while_appending 'write A 1\n' 'read A = 3\n' -q < trace
expect_growth 'standard input'

# It's the same after a mismatch, and -i doesn't go on to standard input.
echo 'read A = 2' > input
replay_while_appending 'read A = 1\n' '\n' trace -i < input
expect_growth trace
expect_same "$(grep MISMATCH out)" '  MISMATCH: expected 0x00000001'

# A quit or a bad line ends the replay before its old end.
replay_while_appending 'quit\n' 'read A = 3\n' trace
expect_same "$code $(cat errors)" '0 '
replay_while_appending 'oops\n' 'read A = 3\n' trace
expect_same "$code $(cat errors)" "2 mmio: trace:100001: 'oops' isn't a command: try help"

# A live capture gets the answer to a line that ends with CR before it sends anything more.
mkfifo commands answers
for source in '' commands; do
  timeout 20 "$PROGRAM" one.map -q $source < commands > answers &
  exec 3> commands 4< answers
  printf 'read 4 1\r' >&3
  expect_same "$(head -n 1 <&4)" "${source:-standard input}:1: read 1 byte at 0x0004"
  printf '\nread 5 1\r' >&3
  exec 3>&-
  expect_same "$(grep -v '^ ' <&4)" "${source:-standard input}:2: read 1 byte at 0x0005"
  exec 4<&-
  wait $!
done
