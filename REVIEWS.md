# Reviews

## 2027-01-07, at 18fbd9e
**No bug found.**

### For the owner to decide
Each of these was seen, and none breaks SPEC.md, README.md or NOTES.md. Those that could hide a wrong
read come first.

1. **Should a replay say when its trace grew?** I replayed 3 million lines of `write A 1` with `-q`,
   against the map `A 0 4 rw`, and appended `read A = 3` while it ran. That line was never run, nothing
   was printed, and the exit code was 0. It's the same with `< trace`. So a trace that's still being
   recorded can pass on its first part alone. One that's emptied during the replay is refused as "busy".
2. **Should a last line without a line end get a warning?** With examples/uart.map,
   `write CTRL 2 0xbeef` cut short to `write CTRL 2` is still a command. It writes the value 2 to all
   four bytes, and exits with 0.
3. **Is an unmarked paste safe enough?** As NOTES.md says, it goes on past a bad line: `oops` and then
   `read RX` still pops the FIFO.
4. **Does `reset` need to be quick on a very large map?** Each one takes time for the whole map, however
   little has changed. On the map size of test/run.sh (5,000 registers of 64 fields), a quiet trace of
   500,000 accesses to one register takes 0.8 s, and 139 s with a `reset` before every 50 accesses. With
   200 registers of 8 fields, the same two take 0.4 s and 0.8 s. I don't count it as a bug, since that
   map is far larger than one peripheral's.
5. **Should an error escape color codes?** One in a bad line reaches the terminal as it is, so the line
   `ESC[8mread 1` hides the rest of its own error. NOTES.md only mentions this for the trace's name.

### What I tried
- 1,500 generated maps and traces against a separate bit-by-bit model, with and without `-q`. They had
  every behavior, fields, accesses of up to 70 bytes, the top of the address space and mixed line ends.
  Values, final registers, mismatches' line numbers and exit codes all agreed.
- Text and files: a byte-order mark, NUL, UTF-16, odd file names, links, pipes, named pipes, folders, the
  map and trace swapped, the program's output as its input, a trace that's replaced or rewritten while in
  use, closed or full output, and SIGINT or SIGTERM just after a mismatch, which is still printed.
- The prompt, on a real terminal: recall, Tab with names that differ only in case, Ctrl-C, Ctrl-Z, typing
  ahead during `-q -i`, a dumb terminal, piped output, and pastes of 2,000 unmarked and 200,000 marked
  lines. History with two prompts at once, and with a linked, damaged or missing file.
- Size: 5 million accesses (3.6 s), 500,000 mismatches (1.4 s), values of 4 MB (1.4 s), a million FIFO
  entries, and Tab among 320,000 fields.

## 2027-01-07, at 0679ab6
A second look, at what the review above didn't try. **No bug found.**

### For the owner to decide
Each of these was seen with examples/uart.map, and none breaks SPEC.md, README.md or NOTES.md. Those
that could hide a wrong read come first.

1. **Should a read that's missing its `=` be caught?** `read CTRL 0x11223344` takes the value as a width
   of 287 million bytes. It compares nothing, clears `EVENTS` and pops `RX`. With `-q` it prints nothing,
   and exits with 0.
2. **Should `-q` count the accesses that went astray?** `write 0x0b 1 5` (unmapped), `write ID 1`
   (read-only), `read RX 1` (loses a byte) and `read RX = 0` on the empty FIFO all print nothing, and
   the exit code is 0. That's what the ticket asks. But rules 4 and 10 of NOTES.md say that unmapped
   bytes and lost bits are always reported, and make no exception for `-q`.
3. **Should a piped line that ends with CR alone run at once?** It waits for an LF or the end of the
   input, where a line that ends with LF or CR LF is answered right away. I sent `read RX = 1` and a CR,
   kept the pipe open as a live capture would, and then sent SIGINT. The mismatch was never printed.
   If the pipe is closed instead, or it's a file, the lines all run.
4. **Should a dumb terminal's prompt refuse a line that may have been cut?** The terminal keeps only
   4,095 bytes of a line, and what's left is run. A `push RX` of 700 times `0x1234` pushed 584 entries,
   and with one more space in the line, the last of them was `0x0123`. The usual prompt pushed all 700.
5. **Should a tab in an unmarked paste separate words?** It's taken as the Tab key, so
   `write CTRL 0x1<tab>2` writes 0x12 to four bytes, where a trace would write 2 to one. NOTES.md does
   say that such a paste is run as if it were typed. A marked paste keeps its tabs.

### What I tried
- The command line: `-qi`, `--`, repeated, misspelled and extra arguments, empty names, `-`, /dev/stdin
  as the map or the trace, process substitution, and closed or non-blocking standard streams. The
  README's three printed examples are exact.
- Lines: a program that sends one command and waits for its answer, input that arrives a byte at a time,
  CR LF split at 4 KB to 1 MB, and 56 odd commands and maps written by hand. 6,000 randomly edited maps
  and traces gave no panic, the same output in the plain and release builds, and the same errors, exit
  codes and number of mismatches with `-q`.
- The prompt: 90,000 random keys on terminals as small as 1 by 1 while resizing them, with no panic.
  Also search, Tab in the middle of a line, its menu, recalling a paste, pastes with control characters
  and bad UTF-8, each output redirected, no controlling terminal, a hangup, and four signals, after each
  of which the terminal was back in line mode.
- History: empty, relative, missing and odd `HOME` and `XDG_STATE_HOME`, a folder that's deleted while in
  use or open to others, and files of 10,000, 10,001 and 3 million entries, which recall the last 10,000.
- Size, each in about 3 s or less: 2 million lines that end with CR, 10,000 bursts of 4 KB, 200 reads of
  16,384 registers, a decimal of a million digits, `show` with 500,000 FIFO entries, and 10,000 resets
  of a FIFO that starts with 200,000.
