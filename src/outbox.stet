// Collects the messages to send, and gives each command a number of its own.
import ./messages { Output, Progress, Refusal, State }

pub type Outbox { pub readonly next_number: Int, pub readonly unsent: List<Output> = [] }
  // No number is used twice.
  claim every method { @next_number >= old @next_number }

pub fn Outbox.new(first_number: Int) -> Outbox { Outbox { next_number: first_number } }

// Tells a device to go to a state, and returns the command's number.
pub fn Outbox.set(edit self, device: Str, state: State) -> Int {
  number = @take_number()
  @unsent.push(:set(device, state, number))
  number
}

// Asks a device for its state, and returns the command's number.
pub fn Outbox.check(edit self, device: Str) -> Int {
  number = @take_number()
  @unsent.push(:check(device, number))
  number
}

fn Outbox.take_number(edit self) -> Int {
  @next_number += 1
  @next_number - 1
}

pub fn Outbox.tell(edit self, route: Str, progress: Progress) {
  @unsent.push(:route(route, progress))
}

pub fn Outbox.raise_alarm(edit self, signal: Str) { @unsent.push(:alarm(signal)) }
pub fn Outbox.end_alarm(edit self, signal: Str) { @unsent.push(:alarm_over(signal)) }

pub fn Outbox.refuse(edit self, line_number: Int, refusal: Refusal) {
  @unsent.push(:refused(line_number, refusal))
}

// Removes the messages, and returns them as lines.
pub fn Outbox.take_text(edit self) -> Text {
  var text = ""
  for output in @unsent { text.add("{output.line()}\n") }
  @unsent.clear()
  text
}
