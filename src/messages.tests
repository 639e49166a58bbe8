test parse {
  "request main"       => :request("main")
  " cancel\tmain "     => :cancel("main")
  "retry S1"           => :retry("S1")
  "move P1 reverse"    => :move("P1", :reverse)
  "shutdown"           => :shutdown
  "report P1 normal 4" => :report(Report { device: "P1", state: :lies(:normal), number: 4 })
  "report P1 reverse"  => :report(Report { device: "P1", state: :lies(:reverse), number: none })
  "report P1 lost"     => :report(Report { device: "P1", state: none, number: none })
  "report S1 danger 9" => :report(Report { device: "S1", state: :shows(:danger), number: 9 })
  "report S1 clear 9"  => :report(Report { device: "S1", state: :shows(:clear), number: 9 })
  "report T1 vacant 9" => :report(Report { device: "T1", state: :vacant, number: 9 })
  "report T1 occupied" => :report(Report { device: "T1", state: :occupied, number: none })
}

test "a line that isn't exactly a message is refused" {
  line = each(
    "request",
    "request a b",
    "shutdown now",
    "report P1",
    "report P1 left 4",
    "report P1 normal -4",
    "report P1 normal 4 5",
    "report P1 normal 18446744073709551620",
  )
  expect parse(line) is none
}

test "commands end with their number, and news names its cause" {
  expect Output.set("P1", :lies(:reverse), 4).line() == "set P1 reverse 4"
  expect Output.set("S1", :shows(:danger), 5).line() == "set S1 danger 5"
  expect Output.check("P1", 6).line() == "check P1 6"
  expect Output.route("main", :stopping(:lost("P1"))).line() == "route main stopping lost P1"
  expect Output.refused(3, :unknown_route).line() == "refused line 3: no such route"
}

test "a command that's echoed as a report has the same state and number" (
  state: State,
  number: Size,
) {
  echo = Output.set("D1", state, number).line().replace("set ", "report ")
  expect parse(echo) == :report(Report { device: "D1", state, number })
  expect Output.check("D1", number).line() == "check D1 {number}"
}
