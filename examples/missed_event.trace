# A driver expects an event that it has already cleared, against uart.map.
write CTRL+1 2 0xbeef
read 0x03 2                 # runs one byte into EVENTS, which clears all of it

read EVENTS = 0x8000
read RX = 0x4142
show RX
