test "a name survives being stored as a number" (name: Name) {
  expect Name.from_bits(name.bits()) == name
}

expect Name.at(7, 2).bits() == 0x2_0000_0007
expect "{Name.at(7, 2)}" == "7@2"
