# Reviews

## 2027-01-07, at 18fbd9e
**No bug found.**

### For the owner to decide
Each of these was seen, and none breaks SPEC.md, README.md or NOTES.md. Those that could hide a wrong
read come first.

1. **Should a replay say when its trace grew?** I replayed 3 million lines of `write A 1` with `-q`,
   against the map `A 0 4 rw`, and appended `read A = 3` while it ran. That line was never run, nothing
   was printed, and the exit code was 0. It's the same with `< trace`. So a trace that's still being
   recorded can pass on its first part alone. One that's emptied during the replay is refused as "busy".
2. **Should a last line without a line end get a warning?** With examples/uart.map,
   `write CTRL 2 0xbeef` cut short to `write CTRL 2` is still a command. It writes the value 2 to all
   four bytes, and exits with 0.
3. **Is an unmarked paste safe enough?** As NOTES.md says, it goes on past a bad line: `oops` and then
   `read RX` still pops the FIFO.
4. **Does `reset` need to be quick on a very large map?** Each one takes time for the whole map, however
   little has changed. On the map size of test/run.sh (5,000 registers of 64 fields), a quiet trace of
   500,000 accesses to one register takes 0.8 s, and 139 s with a `reset` before every 50 accesses. With
   200 registers of 8 fields, the same two take 0.4 s and 0.8 s. I don't count it as a bug, since that
   map is far larger than one peripheral's.
5. **Should an error escape color codes?** One in a bad line reaches the terminal as it is, so the line
   `ESC[8mread 1` hides the rest of its own error. NOTES.md only mentions this for the trace's name.

### What I tried
- 1,500 generated maps and traces against a separate bit-by-bit model, with and without `-q`. They had
  every behavior, fields, accesses of up to 70 bytes, the top of the address space and mixed line ends.
  Values, final registers, mismatches' line numbers and exit codes all agreed.
- Text and files: a byte-order mark, NUL, UTF-16, odd file names, links, pipes, named pipes, folders, the
  map and trace swapped, the program's output as its input, a trace that's replaced or rewritten while in
  use, closed or full output, and SIGINT or SIGTERM just after a mismatch, which is still printed.
- The prompt, on a real terminal: recall, Tab with names that differ only in case, Ctrl-C, Ctrl-Z, typing
  ahead during `-q -i`, a dumb terminal, piped output, and pastes of 2,000 unmarked and 200,000 marked
  lines. History with two prompts at once, and with a linked, damaged or missing file.
- Size: 5 million accesses (3.6 s), 500,000 mismatches (1.4 s), values of 4 MB (1.4 s), a million FIFO
  entries, and Tab among 320,000 fields.
