# A driver changes MODE to 2 by a read-modify-write, against dma.map.
read CSR = 0x010b
write CSR 0x0105     # writes back the 1 that it read in DONE, which clears it
read CSR.DONE = 0    # so the finished transfer is never handled
