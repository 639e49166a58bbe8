// The lines that the supervisor reads and writes. README.md describes each of them.
import ./layout { Position }

pub type Aspect = danger | clear

// Where a point lies, what a signal shows, or whether there's a train in a section.
pub type State = lies(Position) | shows(Aspect) | vacant | occupied

// What a device says of itself. It has no `state` if its detection is lost, and no `number` unless
// it's answering a command.
pub data Report { device: Text, state: State?, number: Int? }

pub type Input =
  | request(route: Text)
  | cancel(route: Text)
  | retry(device: Text)
  | move(point: Text, position: Position)
  | shutdown
  | report(Report)

// Why a route was given up.
pub type Reason =
  | canceled
  | shutdown
  | timeout(device: Text)
  | lost(device: Text)
  | occupied(section: Text)
  | train
  | alarm(signal: Text)

pub type Progress =
  | waiting
  | setting
  | clear
  | stopping(Reason)
  | held
  | passed(section: Text)
  | released
  | withdrawn

pub table Refusal   | message: Str {
  unreadable        | "not a message"
  unknown_route     | "no such route"
  unknown_device    | "no such point or signal"
  already_requested | "the route is already requested"
  not_requested     | "the route isn't requested"
  no_signal_alarm   | "there's no alarm for that signal"
  no_point_alarm    | "there's no alarm for that point"
  no_section_alarm  | "there's no alarm for that section"
  shutting_down     | "shutting down"
  unknown_point     | "no such point"
  point_reserved    | "the point is reserved"
  section_reserved  | "the point's section is reserved"
  not_vacant        | "the point's section isn't vacant"
  unprotected       | "the point is beyond a signal that hasn't confirmed danger"
}

pub type Output =
  | set(device: Text, state: State, number: Int)
  | check(device: Text, number: Int)
  | route(name: Text, progress: Progress)
  | moved(point: Text, position: Position)
  | move_failed(point: Text)
  | alarm(device: Text)
  | alarm_over(device: Text)
  | refused(line_number: Int, refusal: Refusal)

pub fn parse(line: Str) -> Input? {
  words = line.words().list()
  match words {
    ["request", route] => :request(route)
    ["cancel", route] => :cancel(route)
    ["retry", device] => :retry(device)
    ["move", point, word] => :move(point, try Position.from_name(word))
    ["shutdown"] => :shutdown
    ["report", device, word] => :report(try parse_report(device, word, none))
    ["report", device, word, digits] => {
      :report(try parse_report(device, word, try digits.parse_digits(10)))
    }
    else => none
  }
}

fn parse_report(device: Str, word: Str, number: Int?) -> Report? {
  state: State? = match word {
    "normal" => :lies(:normal)
    "reverse" => :lies(:reverse)
    "danger" => :shows(:danger)
    "clear" => :shows(:clear)
    "vacant" => :vacant
    "occupied" => :occupied
    "lost" => none
    else => return none
  }

  Report { device, state, number }
}

pub fn Output.line(self) -> Text {
  match self {
    :set(device, state, number) => "set {device} {state.word()} {number}"
    :check(device, number) => "check {device} {number}"
    :route(name, progress) => "route {name} {progress.words()}"
    :moved(point, position) => "point {point} {position.name}"
    :move_failed(point) => "point {point} failed"
    :alarm(device) => "alarm {device} raised"
    :alarm_over(device) => "alarm {device} over"
    :refused(line_number, refusal) => "refused line {line_number}: {refusal.message}"
  }
}

fn State.word(self) -> Str {
  match self {
    :lies(position) => position.name
    :shows(aspect) => aspect.name
    :vacant => "vacant"
    :occupied => "occupied"
  }
}

fn Progress.words(self) -> Text {
  match self {
    :waiting => "waiting"
    :setting => "setting"
    :clear => "clear"
    :stopping(:canceled) => "stopping canceled"
    :stopping(:shutdown) => "stopping shutdown"
    :stopping(:timeout(device)) => "stopping timeout {device}"
    :stopping(:lost(device)) => "stopping lost {device}"
    :stopping(:occupied(section)) => "stopping occupied {section}"
    :stopping(:train) => "stopping train"
    :stopping(:alarm(signal)) => "stopping alarm {signal}"
    :held => "held"
    :passed(section) => "passed {section}"
    :released => "released"
    :withdrawn => "withdrawn"
  }
}
