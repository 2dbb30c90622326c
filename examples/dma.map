# An invented DMA engine. Bits 4-7 and 10-15 of CSR are reserved.
CSR 0x00 2 fields 0x010b
  .EN   0   rw
  .MODE 3:1 rw
  .DONE 8   w1c   # a transfer has finished, and the driver hasn't handled it yet
  .BUSY 9   ro
