# Notes

## Rules that must always hold
1. The pieces of an access cover exactly the bytes that I asked for, in ascending address order and
   without overlap.
2. A register's read side effect fires exactly once for a read that touches any of its bytes, and
   never for any other access.
3. Every byte travels in its own lane: what I read or write at an address is that address's byte. If no
   register maps it, it reads as all ones, and a write to it is ignored.
4. A write leaves every bit outside its bytes unchanged, even in a field that it partly covers.
5. An access changes a bit only as that bit's own field says, and a reserved bit is always zero.
6. A register never holds a value, or a FIFO an entry, that's wider than it is.
7. A line that's refused changes nothing, and neither does looking at the registers.
8. A read that differs from its expected value in any lane is a mismatch, and that run never exits with 0.
   For a read of a field, that's any bit of the field, and no other.
9. Every mismatch, every unmapped byte of an access, and every set bit that a read clears without
   returning it is reported, with `-q` or without. With `-q`, the report has the number of its own line.
10. Every line has the same effect on the registers with `-q` as without it.
11. Where a line ends, and its number, never depend on how its bytes arrive.
12. No error passes an escape character from my input to the terminal.

## Other rules

### Lines, names and numbers
- A line of a map or a paste ends as a trace's does, with LF, CR LF or CR, and so does its comment.
- A byte-order mark is dropped only at the start of a map, a trace, or what's entered at a plain prompt.
- A name is a letter, and then letters, digits, `_` or `.`. Its case matters, except to Tab.
- A number may have underscores, and one with leading zeros is still decimal. That goes for a field's
  bits too, so `0x8` is bit 8.
- A value that's too wide is refused, never cut. A narrower one is extended with zeros.

### Maps
- A map may list its registers in any order, but two can't share a byte.
- A register's name may have a dot, so it can clash with a field's full name. The later line is refused.
- A field belongs to the nearest register above it, across blank lines and comments, however it's indented.
- A starting value is checked for reserved bits once every line of the map has been read, so a
  mistake in a later line is reported first.
- A FIFO has no depth limit.

### Accesses and what's printed
- An access that runs past the last 64-bit address is refused, and doesn't wrap around.
- A run of unmapped bytes is one piece. In a printed value, more than 16 unmapped bytes in a row, or
  leading zero bytes that were written, are shown as a count, as in `0x[ff*4096]12`.
- A write to a `fields` register always says `was` and `now`, even if no field can be written. A read says
  `cleared` if there's an `rc` field, even one that was zero or that the read didn't cover.
- A field of `3:3` is one bit, and is shown as `3`.
- `show` lists a register once for each name that it's given, so twice for two of its fields.
- Control characters are escaped in an error, and in the trace's name in front of an access with `-q`.
  An escape character is shown as `\x1b`, or as `\u{1b}` in the name of a file that can't be read. `-q`
  also escapes a line break or a leading `{"` in the name, which a bad line's error keeps.

### Replays
- `quit` in a trace ends the run, even with `-i`. If standard input isn't a terminal, `-i` replays it
  after the trace, and `-q` applies to that too.
- Only the size of the file that was opened shows that a trace grew, so another file that takes its name
  doesn't count.

### The prompt
- A paste of several lines stops at its first bad line, but not at a mismatch. A terminal that doesn't
  mark a paste, such as a dumb one, has each line run as if it were typed.
- A typing mistake doesn't change the exit code.
- The prompt keeps line editing when output is piped, so with `| tee log` the rows on the screen can come
  out staggered, though the log is right. `2>&1 | tee log` gets a plain prompt.
- The prompt recalls the last 10,000 entries, and the history file has no size limit. If that file can't
  be used, it says so once and goes on. With no home folder, history lasts for the run. A dumb terminal
  has no recall or completion.
- A line that's too long for a plain prompt is a typing mistake, but unlike others it isn't kept in
  history, where the usual prompt could recall and run it. Its size includes any byte-order mark, and
  any lines before it that ended with a CR that the terminal didn't take as Enter.
- An entry that a full disk cut short may be recalled as far as it got, but is never joined to the next.
