// What the inspector makes of one section, from the rules in README.md and NOTES.md. It shares no
// code with section.stet.

data Check {
  number: Int,
  deadline: Duration,
  is_answered: Bool = false,
  is_overtaken: Bool = false,
}

data Vacancy { number: Int, until: Duration }

pub type Detector {
  check_every: Duration,
  reply: Duration,
  attempts: Int,
  last_word: Text = "unknown",
  latest: Check? = none,
  vacancy: Vacancy? = none,
  // The last command that had gone out, to any device, when it last turned vacant.
  pub readonly turned_vacant_after: Int = 0,
  unanswered: Int = 0,
  // When the next check or the alarm has to have come.
  next_by: Duration? = 0s,
  pub readonly has_alarm: Bool = false,
}

pub fn Detector.new(check_every: Duration, reply: Duration, attempts: Int) -> Detector {
  Detector { check_every, reply, attempts }
}

fn Detector.has_run_out(self, now: Duration) -> Bool {
  @last_word == "vacant" and @vacancy is some(vacancy) and now >= vacancy.until
}

pub fn Detector.state(self, now: Duration) -> Text {
  if @has_run_out(now) { "lost" } else { @last_word }
}

pub fn Detector.is_vacated_since(self, number: Int) -> Bool {
  @vacancy is some(vacancy) and vacancy.number >= number
}

fn Detector.see_bad_news(edit self, word: Str) {
  @last_word = word
  if edit @latest is some(check) { check.is_overtaken = true }
}

pub fn Detector.see_report(edit self, word: Str, number: Int?, last_number: Int, now: Duration) {
  if @has_run_out(now) { @see_bad_news("lost") }
  is_stale = number is some(answered) and @vacancy is some(vacancy) and answered < vacancy.number
  if word != "vacant" and not is_stale {
    @see_bad_news(if word == "occupied" { word } else { "lost" })
  }

  edit check = @latest else return
  if number != check.number or check.is_answered or now >= check.deadline { return }
  check.is_answered = true
  @unanswered = 0
  @next_by = now + @check_every
  if check.is_overtaken { return }
  if @last_word != "vacant" { @turned_vacant_after = last_number }
  @last_word = "vacant"
  @vacancy = Vacancy { number: check.number, until: now + @check_every + @reply * @attempts }
}

// It's the last section of a route that was given up, and has just been released.
pub fn Detector.see_release(edit self, now: Duration) {
  state = @state(now)
  @see_bad_news(if state == "vacant" { "unknown" } else { state })
  if @unanswered < @attempts { @next_by = now }
}

pub fn Detector.see_retry(edit self, now: Duration) {
  if @next_by is not none { return }
  @next_by = now
  @unanswered = 0
}

pub fn Detector.see_check(edit self, number: Int, now: Duration) {
  if @has_run_out(now) { @see_bad_news("lost") }
  @latest = Check { number, deadline: now + @reply }
  @next_by = now + @reply
  @unanswered += 1
  expect @unanswered <= @attempts
}

pub fn Detector.see_alarm(edit self, news: Str, now: Duration) {
  if news == "raised" {
    expect @unanswered == @attempts and @next_by is some(deadline) and now >= deadline
    @see_bad_news("lost")
    @next_by = none
  } else {
    expect @has_alarm and @unanswered == 0
  }

  @has_alarm = news == "raised"
}

pub fn Detector.is_overdue(self, now: Duration) -> Bool { @next_by is some(time) and now >= time }
