#!/bin/sh
# Runs the built program, $PROGRAM, on large inputs and checks its exit codes.
set -eu

expect_same() {
  [ "$1" = "$2" ] || { echo "expected '$2', but got '$1'"; exit 1; }
}

# 50,000 read-to-clear registers, listed backward, with an unmapped byte after each.
awk 'BEGIN { for (i = 49999; i >= 0; i--) print "R" i, i * 5, 4, "rc", 1 }' > big.map

# One read of the whole address space clears each register once, and reports each gap.
printf 'read 0 0x10000000000000000\nread R49999 5 = 0xff00000000\n' | "$PROGRAM" big.map > out
expect_same "$(grep -c '0x00000001  *cleared$' out)" 50000
expect_same "$(grep -c 'reads as all ones$' out)" 50001

# With -q, each read that loses a bit, touches a gap or does both is printed once, with its number.
awk 'BEGIN {
  split("+0 4,+1 3,+0 5,+1 4", places, ",")
  for (i = 0; i < 50000; i++) print "read R" i places[i % 4 + 1] "\nread R" i " = 0"
}' > astray.trace
"$PROGRAM" -q big.map astray.trace > out
expect_same "$(grep -v '^ ' out | cut -d: -f2)" "$(seq 1 2 99999 | awk 'NR % 4 != 1')"

# A long trace fills a FIFO, and then drains it in order by reads that straddle it.
echo 'RX 1 4 fifo' > fifo.map
awk 'BEGIN {
  for (i = 0; i < 100000; i++) print "push RX", i
  for (i = 0; i < 100000; i++) printf "read 0 6 = 0xff%08xff\n", i
  print "show"
}' > long.trace
"$PROGRAM" fifo.map long.trace > out
expect_same "$(tail -n 1 out)" '0x0001-0x0004  RX  fifo  []'
expect_same "$(grep -c 'popped, 99999 left$' out)" 1

code=0
echo 'read RX = 1' | "$PROGRAM" fifo.map > out 2>&1 || code=$?
expect_same "$code" 1

# The message comes after the output that led to it.
code=0
printf 'read RX\noops\n' | "$PROGRAM" fifo.map > out 2>&1 || code=$?
expect_same "$code" 2
expect_same "$(tail -n 1 out)" "mmio: standard input:2: 'oops' isn't a command: try help"

# A report that couldn't be written is never passed off as whole, however the trace ends.
for ending in 'read RX = 1' 'oops' 'quit'; do
  code=0
  printf 'read RX\n%s\n' "$ending" | "$PROGRAM" fifo.map > /dev/full 2> out || code=$?
  expect_same "$code" 101
  expect_same "$(grep -c '^mmio: some output was lost: ' out)" 1
done

# 5,000 registers of 64 one-bit fields, listed backward. A read of everything clears each field once.
awk 'BEGIN {
  for (i = 4999; i >= 0; i--) {
    print "R" i, i * 8, 8, "fields 0xffffffffffffffff"
    for (bit = 63; bit >= 0; bit--) print ".F" bit, bit, "rc"
  }
}' > fields.map
printf 'read 0 0x10000000000000000\nset R4999.F63 1\nread R4999.F63 = 1\nshow\n' |
  "$PROGRAM" fields.map > out
expect_same "$(grep -c ' rc 0x1 -> 0x0$' out)" 320001
expect_same "$(tail -n 1 out)" '    R4999.F63 63 rc 0x0'

# Of 500,000 accesses, -q prints just the three that go wrong. Each expects its own line's number.
echo 'A 0 4 rw' > one.map
awk 'BEGIN {
  for (line = 1; line <= 750000; line += 3) {
    print "# the next pair"
    print "write A", (line == 1 || line == 300001 || line == 749998) ? 0 : line + 2
    print "read A =", line + 2
  }
}' > quiet.trace
code=0
"$PROGRAM" -q one.map quiet.trace > out 2> errors || code=$?
expect_same "$code" 1
expect_same "$(grep -c '' out)" 12
expect_same "$(grep -v '^ ' out)" "$(printf 'quiet.trace:%s: read 4 bytes at 0x0000\n' 3 300003 750000)"
expect_same "$(grep MISMATCH out)" "$(printf '  MISMATCH: expected 0x%08x\n' 3 300003 750000)"
expect_same "$(cat errors)" "mmio: 3 reads didn't give the expected value"
