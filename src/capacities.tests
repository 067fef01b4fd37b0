fn slots_in(text: Str) -> List<Slot> { parse(text).values().flat_map(slots => slots.values()) }

fn refusal(rows: Str) -> Text {
  _ = parse("machine,selection,capacity\n{rows}") catch e { return "{e}" }
  "accepted"
}

test "slots are grouped by machine, and the product is optional" {
  expect slots_in("Machine, Selection, Capacity\nM2, 01, 8\nM1,A,0\nM2,1,5\n") == [
    Slot { machine: "M2", selection: "01", capacity: 8, product: "" },
    Slot { machine: "M2", selection: "1", capacity: 5, product: "" },
    Slot { machine: "M1", selection: "A", capacity: 0, product: "" },
  ]
  expect slots_in("product,machine,selection,capacity\r\n\"Nuts, salted\",M1,A,3\r\n")
    == [Slot { machine: "M1", selection: "A", capacity: 3, product: "Nuts, salted" }]
}

test "a mistake is refused with its line" {
  expect refusal("M1,A,3\nM1,A,4") == "line 3: selection A of M1 is listed twice"
  expect refusal(each("M1,A,-1", "M1,A,", "M1,A,2.5", ",A,1", "M1, ,1", "M1,A")).contains("line 2")
}
