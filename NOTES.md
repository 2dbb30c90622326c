# Notes

## Open questions about the spec
- **Does reading part of a read-to-clear register clear all of it?** The spec says that the side
  effect fires once for an access that touches any byte, so the whole register is cleared, and a
  FIFO loses its whole entry. Set bits that the driver never saw are reported as lost.
- **Which byte order?** The spec doesn't say. The bus and the registers are little-endian.
- **How wide can a register be?** The spec doesn't say. A register is one machine word, of 1 to 8
  bytes, at any alignment. An access can have any width that fits in the 64-bit address space.
- **Should the prompt give up line editing when output is piped?** The spec doesn't say. It keeps
  recall and completion, so with `| tee log` the rows on the screen can come out staggered, though the
  log is right. A plain prompt would avoid that, and `2>&1 | tee log` gets one today.

## Rules that must always hold
1. The pieces of an access cover exactly the bytes that I asked for, in ascending address order and
   without overlap.
2. A register's read side effect fires exactly once for a read that touches any of its bytes, and
   never for any other access.
3. A write leaves every byte outside the access unchanged.
4. Bytes that no register maps read as all ones, writes to them are ignored, and both are reported.
5. Every byte travels in its own lane: what I read or write at an address is that address's byte.
6. A line that's refused changes nothing, and neither does looking at the registers.
7. A register never holds a value, or a FIFO an entry, that's wider than it is.
8. A read that differs from its expected value in any lane is a mismatch, and that run never exits with 0.

## Other rules
- A line of a map, a trace or a paste ends with LF, CR LF or CR, and so does its comment.
- A trace, or a paste of several lines, stops at its first bad line. A mismatch doesn't stop it.
  But a terminal that doesn't mark a paste, such as a dumb one, has each line run as if it were typed.
- A mismatch typed at the prompt makes the exit code 1 too, even after `reset`. A typing mistake doesn't.
- A trace's bad line makes the exit code 2, even after a mismatch.
- `quit` in a trace ends the run, even with `-i`. If standard input isn't a terminal, `-i` replays it
  after the trace.
- A value that's too wide is refused, never cut. A narrower one is extended with zeros.
- An access that runs past the last 64-bit address is refused, and doesn't wrap around.
- A number may have underscores. One with leading zeros is still decimal.
- A name is a letter, and then letters, digits, `_` or `.`. Its case matters, except to Tab.
- A map may list its registers in any order, but two can't share a name or a byte.
- A run of unmapped bytes is one piece. In a printed value, more than 16 unmapped bytes in a row, or
  leading zero bytes that were written, are shown as a count, as in `0x[ff*4096]12`.
- A FIFO has no depth limit.
- The prompt recalls the last 10,000 entries. If the history file can't be used, it says so once and
  goes on. With no home folder, history lasts for the run. A dumb terminal has no recall or completion.
- An entry that a full disk cut short may be recalled as far as it got, but is never joined to the next.
