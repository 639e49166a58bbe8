// The route table: each route's entry signal, its sections, and where its points have to lie.

pub type Position = normal | reverse

// `section_at` is the place in its route of the section that the point is in, or 0 if there's none.
pub data Need { point: Text, position: Position, section_at: Size = 0 }

// Its sections are in running order.
pub data Route { name: Text, signal: Text, needs: List<Need>, sections: List<Text> = [] }

pub type Layout {
  pub readonly routes: Map<Text, Route> = Map(),
  pub readonly signals: Set<Text> = Set(),
  pub readonly points: Set<Text> = Set(),
  pub readonly sections: Set<Text> = Set(),
  // The section of each point that's in one.
  pub readonly section_of: Map<Text, Text> = Map(),
  // For each point, the signal of every route over it.
  pub readonly signals_before: Map<Text, List<Text>> = Map(),
}
  // The three sets have every device that some route names. No name is in two of them.
  claim every name, route in @routes {
    route.name == name
      and @signals.has(route.signal)
      and every need in route.needs { @points.has(need.point) }
      and every section in route.sections { @sections.has(section) }
  }
  claim every _, route in @routes {
    every need in route.needs {
      @signals_before.get(need.point) is some(signals) and signals.has(route.signal)
    }
  }
  claim every _, route in @routes { route.sections.all_distinct(name => name) }
  claim every signal in @signals { not @points.has(signal) }
  claim every section in @sections { not @points.has(section) and not @signals.has(section) }

// A part of the track is a point or a section.
pub spec fn runs_over(route: Route, part: Text) -> Bool {
  route.sections.has(part) or any need in route.needs { need.point == part }
}

// The parts beyond a signal are all those of every route from it.
pub spec fn is_beyond(layout: Layout, part: Text, signal: Text) -> Bool {
  any _, route in layout.routes { route.signal == signal and runs_over(route, part) }
}

// Whether any of the route's track is beyond the signal.
pub spec fn runs_beyond(layout: Layout, route: Route, signal: Text) -> Bool {
  (any need in route.needs { is_beyond(layout, need.point, signal) })
    or any section in route.sections { is_beyond(layout, section, signal) }
}

// Each part that's beyond any of the signals, with the first in the table that it's beyond.
pub fn Layout.track_beyond(self, signals: Set<Text>) -> Map<Text, Text> {
  claim every _, route in @routes {
    if signals.has(route.signal) {
      (every need in route.needs { result.has(need.point) })
        and every section in route.sections { result.has(section) }
    }
  }

  var parts = Map<Text, Text>()
  for _, route in @routes {
    if signals.has(route.signal) { add_track(route, edit parts) }
  }

  parts
}

fn add_track(route: Route, edit parts: Map<Text, Text>) {
  claim every need in route.needs { parts.has(need.point) }
  claim every section in route.sections { parts.has(section) }
  claim every part, _ in old parts { parts.has(part) }

  for need in route.needs { _ = parts.get_or_insert(need.point, route.signal) }
  for section in route.sections { _ = parts.get_or_insert(section, route.signal) }
}

pub table Mistake  | message: LogLine {
  no_signal        | "expected ROUTE SIGNAL POINT=POSITION ..."
  bad_name         | "a name can't be empty, or have an = or a control character"
  bracketed_name   | "the name of a route, a signal or a point can't begin with ["
  bad_need         | "expected POINT=normal or POINT=reverse"
  repeated_route   | "an earlier route has the same name"
  repeated_point   | "the route names a point twice"
  mixed_name       | "a point and a signal can't have the same name"
  bad_section      | "expected [SECTION]"
  repeated_section | "the route names a section twice"
  early_point      | "a point comes before the route's first section"
  mixed_section    | "a section can't have the same name as a point or a signal"
  moved_point      | "an earlier line disagrees on which section a point is in"
}

pub data BadLine { line_number: Int, mistake: Mistake }

// Names are repeated in the output, so they have to be safe to print as one word.
fn is_name(word: Str) -> Bool {
  not word.is_empty()
    and word.char_list().all(c => c != '=' and not c.is_space() and not c.is_unsafe_to_print())
}

// One that begins with a bracket was meant as a section, on a line with a word or a space left out.
fn check_name(word: Str) {
  if not is_name(word) { fail Mistake.bad_name }
  if word.starts_with("[") { fail Mistake.bracketed_name }
}

// Reads a table that has a line such as "main S1 [T1] P1=normal P2=reverse [T2]" for each route.
pub fn parse(text: Str) -> Layout {
  var layout = Layout {}
  for index, line in text.trim_prefix("\u{feff}").lines() {
    (content, _) = line.cut('#')
    if content.is_blank() { continue }
    layout.add(parse_route(content)) catch mistake {
      fail BadLine { line_number: index + 1, mistake }
    }
  }

  layout
}

fn parse_route(line: Str) -> Route {
  claim if succeeds { result.sections.all_distinct(name => name) }

  words = line.words().list()
  [name, signal, ..] = words else fail Mistake.no_signal
  check_name(name)
  check_name(signal)
  var needs = List<Need>(), sections = List<Text>()
  for word in words[2..] {
    if word.starts_with("[") and not word.has('=') {
      section = parse_section(word)
      if sections.is_empty() and not needs.is_empty() { fail Mistake.early_point }
      sections.push(section)
    } else {
      needs.push(parse_need(word, max(sections.size - 1, 0)))
    }
  }

  if Set.of(needs.map(need => need.point)).size < needs.size { fail Mistake.repeated_point }
  if Set.of(sections).size < sections.size { fail Mistake.repeated_section }
  Route { name, signal, needs, sections }
}

fn parse_section(word: Str) -> Text {
  name = word.trim_prefix("[").strip_suffix("]") else fail Mistake.bad_section
  if name.has('[') or name.has(']') { fail Mistake.bad_section }
  if not is_name(name) { fail Mistake.bad_name }
  name
}

fn parse_need(word: Str, section_at: Size) -> Need {
  (point, some(position)) = word.cut('=') else fail Mistake.bad_need
  check_name(point)
  Need { point, position: Position.from_name(position) else fail Mistake.bad_need, section_at }
}

fn Layout.add(edit self, take route: Route) {
  proved require route.sections.all_distinct(name => name)

  if @routes.has(route.name) { fail Mistake.repeated_route }
  if @points.has(route.signal) { fail Mistake.mixed_name }
  if @sections.has(route.signal) { fail Mistake.mixed_section }
  @signals.add(route.signal)
  for section in route.sections {
    if @signals.has(section) or @points.has(section) { fail Mistake.mixed_section }
    @sections.add(section)
  }

  for need in route.needs {
    if @signals.has(need.point) { fail Mistake.mixed_name }
    if @sections.has(need.point) { fail Mistake.mixed_section }
    section = route.sections.get(need.section_at)
    if @points.has(need.point) and @section_of.get(need.point) != section {
      fail Mistake.moved_point
    }

    if section is some(name) { @section_of[need.point] = name }
    @points.add(need.point)
    @signals_before.get_or_insert(need.point, []).push(route.signal)
  }

  @routes[route.name] = route
}
