import ./register_map

fn offered(before_cursor: Str) -> List<Text> {
  device = register_map.parse(["CTRL 0 4 rw", "RX 4 2 fifo", "RX_LEVEL 6 1 ro"])
  complete(device, before_cursor).candidates
}

test "the first token of a line is a command" {
  expect offered("re") == ["read", "reset"]
  expect offered("read RX\n  wr") == ["write"]
}

test "names are offered where the command takes one" {
  expect offered("read ") == ["CTRL", "RX", "RX_LEVEL"]
  expect offered("w rx") == ["RX", "RX_LEVEL"]
  expect offered("show RX c") == ["CTRL"]
  expect offered("push ") == ["RX"]
  expect offered("set R") == ["RX_LEVEL"]
  expect offered(each("read RX ", "read 0x", "reset ", "# ", "read é")) == []
}

test "fields are offered just where they're allowed" {
  device = register_map.parse(["CSR 0 2 fields", ".DONE 8 w1c", ".EN 0 rw", "RX 2 1 fifo"])
  allowed = each("read", "r", "set", "show", "show RX")
  expect complete(device, "{allowed} c").candidates == ["CSR", "CSR.EN", "CSR.DONE"]
  expect complete(device, "{allowed} csr.d").candidates == ["CSR.DONE"]
  expect complete(device, "{each("write", "w", "push", "read RX", "set CSR")} CSR.").candidates
    == []
}

test "any text can be completed" (before_cursor: Text) { _ = offered(before_cursor) }
