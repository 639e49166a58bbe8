test "a table has routes, comments and blank lines" {
  layout = parse("\u{feff}# A junction\r\n\nmain\tS1  P1=normal P2=reverse # down\r\nplain S2")
  expect layout.routes.keys() == ["main", "plain"]
  expect layout.routes["main"] == Route {
    name: "main",
    signal: "S1",
    needs: [Need { point: "P1", position: :normal }, Need { point: "P2", position: :reverse }],
  }

  expect layout.routes["plain"].needs.is_empty()
  expect layout.signals.keys() == ["S1", "S2"] and layout.points.keys() == ["P1", "P2"]
}

fn mistake_in(text: Str) -> (Int, Mistake)? {
  _ = parse(text) catch e { return (e.line_number, e.mistake) }
  none
}

test mistake_in {
  "a"                                   => (1, :no_signal)
  "a P1=normal"                         => (1, :bad_name)
  "a\u{1b} S1"                          => (1, :bad_name)
  "a\u{a0}b S1"                         => (1, :bad_name)
  "a S1 =normal"                        => (1, :bad_name)
  "a S1 P1"                             => (1, :bad_need)
  "a S1 P1=left"                        => (1, :bad_need)
  "a S1\n\na S2"                        => (3, :repeated_route)
  "a S1 P1=normal P1=reverse"           => (1, :repeated_point)
  "a S1 S1=normal"                      => (1, :mixed_name)
  "a S1 P1=normal\nb P1"                => (2, :mixed_name)
  "süd S1 W1=normal\nS1 S1"             => none
  "a S1 [T1"                            => (1, :bad_section)
  "a S1 [T1][T2]"                       => (1, :bad_section)
  "a S1 []"                             => (1, :bad_name)
  "a S1 [T1] [T2] [T1]"                 => (1, :repeated_section)
  "a S1 P1=normal [T1]"                 => (1, :early_point)
  "a S1 [S1]"                           => (1, :mixed_section)
  "a S1 [T1] P1=normal [P1]"            => (1, :mixed_section)
  "a S1 [T1]\nb T1"                     => (2, :mixed_section)
  "a S1 [T1]\nb S2 T1=normal"           => (2, :mixed_section)
  "a S1 P1=normal\nb S2 [P1]"           => (2, :mixed_section)
  "a S1 [T1] P1=normal\nb S2 [T1] [T2] P1=normal" => (2, :moved_point)
  "a S1 [T1] P1=normal\nb S2 P1=normal" => (2, :moved_point)
  "a S1 P1=normal\nb S2 [T1] P1=normal" => (2, :moved_point)
  "T1 S1 [T1] P1=normal\nb S2 [T2] [T1] P1=reverse" => none
  "[a] S1"                              => (1, :bracketed_name)
  "a [S1"                               => (1, :bracketed_name)
  "a S1 [P1]=normal"                    => (1, :bracketed_name)
  "a[1] S[1] P[1]=normal"               => none
}

test "sections come in running order, each followed by its points" {
  layout = parse("up S1 [T2] [T1] P1=normal P2=reverse [T3] P3=normal\ndown S2 [T4] [T1]")
  expect layout.routes["up"].sections == ["T2", "T1", "T3"]
  expect layout.routes["up"].needs.map(need => need.section_at) == [1, 1, 2]
  expect layout.sections.keys() == ["T2", "T1", "T3", "T4"]
}

test "a route keeps every point that its line gives, however many" (extra: List<Position>) {
  positions = List.filled(each(0, 200), Position.normal) + extra
  var line = "main S1", needs = List<Need>()
  for at, position in positions {
    line.add(" P{at}={position.name}")
    needs.push(Need { point: "P{at}", position })
  }

  expect parse(line).routes["main"] == Route { name: "main", signal: "S1", needs }
}

type Slip = keep | drop_word | drop_space

test "whatever is left out of a line, it's refused or keeps each section that begins a word" (
  slips: [Slip; 7],
) {
  var line = ""
  for at, word in "main S1 [T1] P1=normal [T2] P2=normal [T3]".words().list() {
    match slips[at] {
      :keep => line.add("{word} ")
      :drop_word => {}
      :drop_space => line.add(word)
    }
  }

  layout = parse(line) catch _ {
    expect slips.any(slip => slip is not :keep)
    return
  }

  for word in line.words() {
    if word.strip_prefix("[") is some(rest) { expect layout.sections.has(rest.cut(']').0) }
  }
}
