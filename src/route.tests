test "a serial number is kept as it's written, apart from spaces around it" {
  expect Stop.read(each("vm 01", "  vm 01 ", "\tvm 01\r"))?.serial == "vm 01"
  expect Stop.read(each("", " ", " \t")) is none
}

expect Route { stops: ["B", "A", "B", "b", "A"] }.machines() == ["B", "A", "b"]
