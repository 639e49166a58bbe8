// Collects the messages to send, and gives each command a number of its own.
import ./layout { Position }
import ./messages { Aspect, Output, Progress, Refusal, State }

pub type Outbox { pub readonly next_number: Int, pub readonly unsent: List<Output> = [] }
  // No number is used twice.
  claim every method { @next_number >= old @next_number }

// Whether one of the messages tells the signal to show that aspect.
pub spec fn orders(outputs: [Output], signal: Text, aspect: Aspect) -> Bool {
  any output in outputs {
    output is :set(device, :shows(shown), _) and device == signal and shown == aspect
  }
}

// Whether one of the messages checks the point.
pub spec fn asks(outputs: [Output], point: Text) -> Bool {
  any output in outputs { output is :check(device, _) and device == point }
}

// Whether none of the messages tells a signal to clear or a point to move.
pub spec fn is_harmless(outputs: [Output]) -> Bool {
  every output in outputs { not needs_permission(output) }
}

pub spec fn needs_permission(output: Output) -> Bool {
  output is :set(_, :shows(:clear) | :lies(_), _)
}

pub fn Outbox.new(first_number: Int) -> Outbox { Outbox { next_number: first_number } }

// Tells a device to go to a state, and returns the command's number.
pub fn Outbox.set(edit self, device: Str, state: State) -> Int {
  number = @take_number()
  @unsent.push(:set(device, state, number))
  number
}

// Asks a device for its state, and returns the command's number.
pub fn Outbox.check(edit self, device: Str) -> Int {
  number = @take_number()
  @unsent.push(:check(device, number))
  number
}

fn Outbox.take_number(edit self) -> Int {
  @next_number += 1
  @next_number - 1
}

pub fn Outbox.tell(edit self, route: Str, progress: Progress) {
  @unsent.push(:route(route, progress))
}

pub fn Outbox.end_move(edit self, point: Str, position: Position) {
  @unsent.push(:moved(point, position))
}

pub fn Outbox.fail_move(edit self, point: Str) { @unsent.push(:move_failed(point)) }

pub fn Outbox.raise_alarm(edit self, device: Str) { @unsent.push(:alarm(device)) }
pub fn Outbox.end_alarm(edit self, device: Str) { @unsent.push(:alarm_over(device)) }

pub fn Outbox.refuse(edit self, line_number: Int, refusal: Refusal) {
  @unsent.push(:refused(line_number, refusal))
}

// Removes the messages, and returns them as lines.
pub fn Outbox.take_text(edit self) -> Text {
  // Each message becomes one line, in order.
  claim result.bytes == (old @unsent).flat_map(output => "{output.line()}\n".bytes)

  var text = ""
  for output in @unsent { text.add("{output.line()}\n") }
  @unsent.clear()
  text
}
