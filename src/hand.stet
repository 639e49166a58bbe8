// The moves by hand that are under way: sending each one's only command, and telling how it ended.
// Whether a point may be moved is for the supervisor to say.
import ./device { Timing, earlier }
import ./layout { Position, Route }
import ./messages { Report }
import ./outbox { Outbox, is_harmless }

// It has no `number` until its command is sent. The deadline is for that, and then for the answer.
pub data Move { position: Position, number: Int?, deadline: Duration }

pub type HandMoves {
  pub readonly by_point: Map<Text, Move> = Map(),
  // The number of each command that it has sent, even for a move that has ended.
  pub readonly numbers: ProofOnly<List<Int>> = proof_only([]),
}
  claim every method {
    every number in old @numbers { @numbers.has(number) }
  }

pub fn HandMoves.new() -> HandMoves { HandMoves {} }

// Takes on a move, in place of any earlier one of that point.
pub fn HandMoves.accept(
  edit self,
  point: Str,
  position: Position,
  now: Duration,
  timing: Timing,
  edit outbox: Outbox,
) {
  @abandon(point, edit outbox)
  @by_point[point] = Move { position, number: none, deadline: now + timing.move_timeout }
}

// The points whose commands have yet to be sent.
pub fn HandMoves.unsent(self) -> List<Text> {
  @by_point.filter_map((point, move) => if move.number is none { point } else { none })
}

pub fn HandMoves.send(edit self, point: Str, now: Duration, timing: Timing, edit outbox: Outbox) {
  edit move = @by_point[point]
  number = outbox.set(point, :lies(move.position))
  move.number = number
  move.deadline = now + timing.move_timeout
  @numbers = proof_only(@numbers + [number])
}

// Ends the move that the report is a good answer to, and ignores any other report.
pub fn HandMoves.hear(edit self, report: Report, now: Duration, edit outbox: Outbox) {
  move = @by_point.get(report.device) else return
  is_answer = move.number is not none and report.number == move.number and now < move.deadline
  if not is_answer or report.state != :lies(move.position) { return }
  outbox.end_move(report.device, move.position)
  @by_point.swap_remove(report.device)
}

// Fails the point's move, if it has one.
pub fn HandMoves.abandon(edit self, point: Str, edit outbox: Outbox) {
  if @by_point.swap_remove(point) is not none { outbox.fail_move(point) }
}

// Fails the moves of the points that the route has taken.
pub fn HandMoves.give_way(edit self, route: Route, edit outbox: Outbox) {
  claim every need in route.needs { not @by_point.has(need.point) }
  claim every point, _ in @by_point { (old @by_point).has(point) }
  claim if is_harmless(old outbox.unsent) { is_harmless(outbox.unsent) }

  for need in route.needs { @abandon(need.point, edit outbox) }
}

pub fn HandMoves.abandon_all(edit self, edit outbox: Outbox) {
  for point, _ in @by_point { outbox.fail_move(point) }
  @by_point.clear()
}

// Fails each move whose time is up.
pub fn HandMoves.expire(edit self, now: Duration, edit outbox: Outbox) {
  claim every point, move in @by_point {
    now < move.deadline and (old @by_point).get(point) == move
  }

  claim outbox.unsent.starts_with(old outbox.unsent)
  claim every at in (old outbox.unsent).size..outbox.unsent.size {
    outbox.unsent[at] is :move_failed(_)
  }

  for point, move in @by_point {
    if move.deadline <= now { outbox.fail_move(point) }
  }

  @by_point.retain((_, move) => now < move.deadline)
}

// When `expire` next has something to do.
pub fn HandMoves.due(self) -> Duration? {
  var earliest: Duration? = none
  for _, move in @by_point { earliest = earlier(earliest, move.deadline) }
  earliest
}
