// Whether the reason for a refusal is true.
import ./bench { with_main_clear }

// What the message says that the name is, or isn't, has to fit its kind.
fn is_true_of(message: Str, kind: Str) -> Bool {
  if message.strip_prefix("no such ") is some(kinds) { return not kinds.words().has(kind) }
  if message.cut_text(" that ").1 is some(named) { return named == kind }
  message.starts_with("the {kind}") or not message.starts_with("the ")
}

test "no refusal is wrong about what kind of thing it was given" {
  var station = with_main_clear()
  if each(true, false) { _ = station.say("shutdown") }
  (name, kind) = each(
    ("main", "route"),
    ("bay", "route"),
    ("S1", "signal"),
    ("P1", "point"),
    ("T1", "section"),
    ("X", "nothing"),
  )
  line = each("request _", "cancel _", "retry _", "move _ normal", "report _ lost")
  station.hand_over(line.replace("_", name)) catch refusal {
    expect is_true_of(refusal.message, kind)
  }
}
