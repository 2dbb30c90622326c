# A careless driver, recorded against uart.map.
write CTRL+1 2 0xbeef
read CTRL = 0x11beef44
read 0x03 2 = 0x0111        # runs one byte into EVENTS, which clears all of it
read EVENTS = 0             # so event 0x8000 is never seen
write IRQ 1 0x03
read 0x06 6 = 0xff0041420f0c
read RX 1 = 0x44            # reading a byte at a time pops an entry for each
read RX+1 1 = 0x45
