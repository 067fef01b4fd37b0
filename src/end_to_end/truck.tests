// What the truck adds up for a visit.
import server/scenarios { CommandResult, write_file }
import ./helpers { refill, write_fills, write_reads, write_slots }
import /src/main { with_tool }
import /src/samples { record }

test "machines that are only read at their fills get loads, and a truck" with scenarios {
  with_tool(() => {
    write_slots([
      "VM1,10,20,Cola", "VM1,11,12,Pretzels", "VM1,12,8,Gum", "VM2,A1,12,Pretzels",
      "VM2,A2,10,Cola",
    ])
    write_fills(["VM1,2027-01-01,09:00", "VM2,2026-12-29,09:00"])
    write_reads("a.dex", [
      record("VM1", "20261218*0900", "10=100 11=50 12=7"),
      record("VM2", "20261222*0900", "A1=10 A2=200"),
    ])
    write_reads("b.dex", [
      record("VM1", "20270101*0900", "10=128 11=59 12=7"),
      record("VM2", "20261229*0900", "A1=13 A2=209"),
    ])

    expect refill("--visit 2027-01-08T09:00 a.dex b.dex") == CommandResult {
      stdout: """
        Machine VM1
        Filled 2027-01-01 09:00:00, last read 2027-01-01 09:00:00
        Selection  Product   Capacity     Sold   Refill      Load  Note
        10         Cola            20  unknown  unknown  about 14  the last read was at the fill
        11         Pretzels        12  unknown  unknown   about 5  the last read was at the fill
        12         Gum              8  unknown  unknown   about 0  the last read was at the fill
        Total to load: about 19

        Machine VM2
        Filled 2026-12-29 09:00:00, last read 2026-12-29 09:00:00
        Selection  Product   Capacity     Sold   Refill      Load  Note
        A1         Pretzels        12  unknown  unknown   about 5  the last read was at the fill
        A2         Cola            10  unknown  unknown  about 10  the last read was at the fill
        Total to load: about 15

        Truck for 2027-01-08T09:00
        Cola: about 24
        Pretzels: about 10
        Gum: about 0
        Total for the truck: about 34

        """,
    }
  })
}

test "the truck adds up each product, after the lists and before the footer" with scenarios {
  with_tool(() => {
    write_slots(["M1,10,20,", "M1,11,8,(no product)", "M2,1,5,\"a\n\u{1b}b\"", "M2,2,5,"])
    write_fills(["M1,2027-01-01,"])
    write_file("1", record("M1", "270101*0900", "10=100**30 11=50**6"))
    write_file("3", record("M1", "270103*0900", "10=109**5 11=53**2"))
    expect refill("--visit 2027-01-04 1 3 missing").stdout.ends_with("""
      Total to load: unknown

      Truck for 2027-01-04
      (no product): about 6
      a\u{fffd}\u{fffd}b: unknown
      (no product): about 17, plus 1 unknown selection
      Total for the truck: about 23, plus 2 unknown selections

      The audit files had 1 problem, so some sales may be missing.

      """)
  })
}

test "the truck counts unknown selections, and lines with no product" with scenarios {
  with_tool(() => {
    write_slots([
      "VM1,9,10,", "VM1,10,20,Cola", "VM1,11,12,Pretzels", "VM2,10,20,Cola", "VM2,11,12,cola",
    ])
    write_fills(["VM1,2027-01-01,09:00", "VM2,2027-01-01,09:00"])
    write_reads("a.dex", [
      record("VM1", "20270101*0900", "9=5 10=100 11=50"),
      record("VM1", "20270105*0900", "9=6 10=104 11=3"),
    ])
    write_reads("b.dex", [
      record("VM2", "20270105*0900", "10=99 11=99 12=99").replace("*99", "*999"),
      record("VM2", "20261225*0900", "10=10 11=0 12=1"),
      record("VM2", "20270101*0900", "10=16 11=2 12=4"),
    ])

    outcome = refill("--visit 2027-01-08T09:00 a.dex b.dex")
    expect outcome.exit_code == 1 and outcome.stderr.starts_with("refill: b.dex:2: ")
    expect outcome.stdout == """
      Machine VM1
      Filled 2027-01-01 09:00:00, last read 2027-01-05 09:00:00
      Selection  Product   Capacity     Sold   Refill     Load  Note
      9                          10        1        1  about 2
      10         Cola            20        4        4  about 7
      11         Pretzels        12  unknown  unknown  unknown  the lifetime count went backward
      Total to load: about 9, plus 1 unknown selection

      Machine VM2
      Filled 2027-01-01 09:00:00, last read 2027-01-01 09:00:00
      Selection  Product  Capacity     Sold   Refill     Load  Note
      10         Cola           20  unknown  unknown  about 6  the last read was at the fill
      11         cola           12  unknown  unknown  about 2  the last read was at the fill
      12                            unknown  unknown  unknown  no capacity given
      Total to load: about 8, plus 1 unknown selection

      Truck for 2027-01-08T09:00
      Cola: about 13
      Pretzels: unknown
      cola: about 2
      (no product): about 2, plus 1 unknown selection
      Total for the truck: about 17, plus 2 unknown selections

      The audit files had 1 problem, so some sales may be missing.

      """
  })
}

test "a truck with no lines is unknown, and never zero" with scenarios {
  with_tool(() => {
    write_slots([])
    write_fills(["M1,2027-01-01,"])
    write_file("blank", record("M1", "270103*0900", "", dated_by: :id5))
    outcome = refill("--visit 2027-01-04 blank")
    expect outcome.exit_code == 1
    expect outcome.stdout.ends_with(
      "are known.\n\nTruck for 2027-01-04\nTotal for the truck: unknown\n"
    )
  })
}
