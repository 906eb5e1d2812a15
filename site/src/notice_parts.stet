// The parts of a notice that both guardians and reception see.
import icons { Icon }
import locale
import messages
import time { Date }
import ../../share/school_time
import ../../src/shown { Heading }

table Say                        | text: Literal? {
  today                          | `Today`
  reply_by(when: Text)           | `Reply by {when}`
  was_due(when: Text)            | `Replies were due {when}`
  closed                         | `Closed`
  cancelled                      | `Cancelled`
  day(date: Text, weekday: Text) | `{weekday}, {date}`
}

Say is translated

pub fn day_text(day: Date) -> Text {
  say(:day(locale.date(day, :month_and_day), locale.date(day, :short_weekday)))
}

pub fn moment_text(at: Moment) -> Text {
  "{day_text(school_time.date(at))} {locale.time(school_time.time_of_day(at))}"
}

// The day that a notice is about, and whether it can still be answered.
pub view When(heading: Heading) {
  <p class="when">
    if heading.is_today { <span class="badge primary">{say(:today)}</span> }
    <span><Icon name={icons.calendar}/>{day_text(heading.day)}</span>
    match heading.phase {
      :open => <span>
        <Icon name={icons.clock}/>{say(:reply_by(moment_text(heading.deadline)))}
      </span>
      :past_deadline => <span class="warning">
        <Icon name={icons.clock}/>{say(:was_due(moment_text(heading.deadline)))}
      </span>
      :closed => <span class="badge">{say(:closed)}</span>
      :cancelled => <span class="badge danger">{say(:cancelled)}</span>
    }
  </p>
}
