# Notes

## Open questions about the spec
- Must growth also stop a replay of standard input that's already partly read, or open for writing too
  (`<> trace`)? The runtime only offers such a file as a stream, with no size. So it has no old end: lines
  that are added during the replay are run, and nothing is said.

## Rules that must always hold
1. The pieces of an access cover exactly the bytes that I asked for, in ascending address order and
   without overlap.
2. A register's read side effect fires exactly once for a read that touches any of its bytes, and
   never for any other access.
3. A write leaves every bit outside its bytes unchanged, even in a field that it partly covers.
4. Bytes that no register maps read as all ones, writes to them are ignored, and both are reported.
5. Every byte travels in its own lane: what I read or write at an address is that address's byte.
6. A line that's refused changes nothing, and neither does looking at the registers.
7. A register never holds a value, or a FIFO an entry, that's wider than it is.
8. A read that differs from its expected value in any lane is a mismatch, and that run never exits with 0.
   For a read of a field, that's any bit of the field, and no other.
9. An access changes a bit only as that bit's own field says, and a reserved bit is always zero.
10. Every set bit that a read clears is either in the value read or reported as lost.
11. Every line has the same effect on the registers with `-q` as without it.
12. Every access that mismatches, touches unmapped bytes or loses set bits is reported, with `-q` or
    without, and with `-q` it has the number of its own line.
13. Where a line ends, and its number, never depend on how its bytes arrive.
14. No error passes an escape character from my input to the terminal.

## Other rules
- A read of any byte of a register clears all of it if it's `rc`, all its `rc` fields if it has fields,
  and pops a whole entry if it's a FIFO.
- An access can have any width that fits in the 64-bit address space, at any alignment.
- A line of a map, a trace or a paste ends with LF, CR LF or CR, and so does its comment.
- A trace, or a paste of several lines, stops at its first bad line. A mismatch doesn't stop it.
  But a terminal that doesn't mark a paste, such as a dumb one, has each line run as if it were typed.
- A mismatch typed at the prompt makes the exit code 1 too, even after `reset`. A typing mistake doesn't.
- A trace's bad line makes the exit code 2, even after a mismatch.
- Only the size of the file that was opened shows that a trace grew, so another file that takes its name
  doesn't count. A last line with no line end isn't run if it grew, even one that says `quit`.
- `quit` in a trace ends the run, even with `-i`. If standard input isn't a terminal, `-i` replays it
  after the trace, and `-q` applies to that too.
- With `-q`, an access has the trace's name with its control characters escaped, as a bad line's error
  does. It also escapes a line break or a leading `{"` in the name, which the error keeps.
- An error shows an escape character as `\x1b`, or as `\u{1b}` in the name of a file that can't be read.
- A value that's too wide is refused, never cut. A narrower one is extended with zeros.
- An access that runs past the last 64-bit address is refused, and doesn't wrap around.
- A number may have underscores. One with leading zeros is still decimal.
- A name is a letter, and then letters, digits, `_` or `.`. Its case matters, except to Tab.
- A map may list its registers in any order, but two can't share a name or a byte.
- A register's name may have a dot, so it can clash with a field's full name. The later line is refused.
- A field belongs to the nearest register above it, across blank lines and comments, however it's indented.
- A field's bits are numbers like any other, so `0x8` is bit 8. `3:3` is one bit, and is shown as `3`.
- A starting value is checked for reserved bits once every line of the map has been read, so a
  mistake in a later line is reported first.
- A write to a `fields` register always says `was` and `now`, even if no field can be written. A read says
  `cleared` if there's an `rc` field, even one that was zero or that the read didn't cover.
- `show` lists a register once for each name that it's given, so twice for two of its fields.
- A run of unmapped bytes is one piece. In a printed value, more than 16 unmapped bytes in a row, or
  leading zero bytes that were written, are shown as a count, as in `0x[ff*4096]12`.
- A FIFO has no depth limit, and the history file has no size limit.
- The prompt keeps line editing when output is piped, so with `| tee log` the rows on the screen can come
  out staggered, though the log is right. `2>&1 | tee log` gets a plain prompt.
- The prompt recalls the last 10,000 entries. If the history file can't be used, it says so once and
  goes on. With no home folder, history lasts for the run. A dumb terminal has no recall or completion.
- A line that's too long for a plain prompt is a typing mistake, but unlike others it isn't kept in
  history, where the usual prompt could recall and run it. Its size includes any byte-order mark, and
  any lines before it that ended with a CR that the terminal didn't take as Enter.
- An entry that a full disk cut short may be recalled as far as it got, but is never joined to the next.
