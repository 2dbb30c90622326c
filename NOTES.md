# Notes

## Open questions about the spec
- **Does reading part of a read-to-clear register clear all of it?** The spec says that the side
  effect fires once for an access that touches any byte, so the whole register is cleared, and a
  FIFO loses its whole entry. Set bits that the driver never saw are reported as lost.
- **Which byte order?** The spec doesn't say. The bus and the registers are little-endian.
- **How wide can a register be?** The spec doesn't say. A register is one machine word, of 1 to 8
  bytes, at any alignment. An access can have any width that fits in the 64-bit address space.

## Rules that must always hold
1. The pieces of an access cover exactly the bytes that I asked for, in ascending address order and
   without overlap.
2. A register's read side effect fires exactly once for a read that touches any of its bytes, and
   never for any other access.
3. A write leaves every byte outside the access unchanged.
4. Bytes that no register maps read as all ones, writes to them are ignored, and both are reported.
5. Every byte travels in its own lane: what I read or write at an address is that address's byte.
6. A line that's refused changes nothing, and neither does looking at the registers.
