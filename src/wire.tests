// Lets the test of one module write its reports, and read its messages, as text.
import ./messages { Report }
import ./outbox { Outbox }

// Reads the words that follow "report".
pub fn report_from(words: Str) -> Report {
  some(:report(report)) = messages.parse("report {words}") else panic("not a report")
  report
}

// Empties the outbox.
pub fn lines_from(edit outbox: Outbox) -> List<Text> {
  outbox.take_text().lines().map(line => copy line)
}
