fn at(text: Str) -> Moment { time.parse(text) else panic("it's a time") }

// The notice is for the last day of the year, and replies are due by 20:00 on the day before.
fn phase_at(now: Str, is_cancelled: Bool) -> Phase {
  day = time.Date { year: 2027, month: 12, day: 31 }
  wording = Wording { title: "Going home", body: "", choices: ["Walks home", "Collected"], day }
  Notice { wording, deadline: at("2027-12-30T20:00:00+09:00"), is_cancelled }.phase(at(now))
}

test phase_at {
  "2027-12-30T20:00:00.000+09:00", false => :open
  "2027-12-30T20:00:00.001+09:00", false => :past_deadline
  "2027-12-31T23:59:59.999+09:00", false => :past_deadline
  "2028-01-01T00:00:00.000+09:00", false => :closed
  "2027-12-30T09:00:00.000+09:00", true  => :cancelled
  "2028-01-01T00:00:00.000+09:00", true  => :cancelled
}
