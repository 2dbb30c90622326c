# An invented serial port. Bytes 0x0b and 0x0e-0x0f are unmapped.
# name  offset  width  behavior  starting value
CTRL    0x00    4      rw        0x11223344
EVENTS  0x04    2      rc        0x8001
IRQ     0x06    2      w1c       0x0f0f
RX      0x08    2      fifo      0x4142 0x4344 0x4546
TX      0x0a    1      wo
ENABLE  0x0c    2      w1s
ID      0x10    8      ro        0x0123456789abcdef
