// The parts of a notice that both guardians and reception see.
import icons { Icon }
import locale
import messages
import time { Date }
import ../../share/school_time
import ../../src/shown { Heading, Marked }
import ../../src/standing { Standing }

table Say                               | text: Literal? {
  today                                 | `Today`
  reply_by(when: Text)                  | `Reply by {when}`
  was_due(when: Text)                   | `Replies were due {when}`
  closed                                | `Closed`
  cancelled                             | `Cancelled`
  day(date: Text, weekday: Text)        | `{weekday}, {date}`
  silent                                | `No answer`
  unsettled                             | `Unsettled`
  agreed                                | `Agreed`
  checked_out(when: Text, choice: Text) | `Checked out at {when}: {choice}`
  absent(when: Text)                    | `Marked absent at {when}`
}

Say is translated

pub fn day_text(day: Date) -> Text {
  say(:day(locale.date(day, :month_and_day), locale.date(day, :short_weekday)))
}

pub fn moment_text(at: Moment) -> Text {
  "{day_text(school_time.date(at))} {locale.time(school_time.time_of_day(at))}"
}

fn deadline_text(heading: Heading) -> Text {
  if heading.is_today and school_time.date(heading.deadline) == heading.day {
    return locale.time(school_time.time_of_day(heading.deadline))
  }

  moment_text(heading.deadline)
}

// The day that a notice is about, and whether it can still be answered.
pub view When(heading: Heading) {
  <p class="when">
    if heading.is_today { <span class="badge primary">{say(:today)}</span> }
    <span><Icon name={icons.calendar}/>{day_text(heading.day)}</span>
    match heading.phase {
      :open => <span>
        <Icon name={icons.clock}/>{say(:reply_by(deadline_text(heading)))}
      </span>
      :past_deadline => <span class="warning">
        <Icon name={icons.clock}/>{say(:was_due(deadline_text(heading)))}
      </span>
      :closed => <span class="badge">{say(:closed)}</span>
      :cancelled => <span class="badge danger">{say(:cancelled)}</span>
    }
  </p>
}

pub fn is_over(heading: Heading) -> Bool { heading.phase is :closed | :cancelled }

pub fn label_of(heading: Heading, choice: Int) -> Text { heading.choices[choice] }

// The three groups that reception sorts children into, with the most pressing first.
pub type Kind = unsettled | silent | agreed

pub fn kind_of(standing: Standing) -> Kind {
  match standing {
    :unsettled => :unsettled
    :silent => :silent
    :agreed(_) | :decided(_) => :agreed
  }
}

pub fn kind_text(kind: Kind) -> Text {
  say(match kind {
    :unsettled => :unsettled
    :silent => :silent
    :agreed => :agreed
  })
}

pub view StandingBadge(heading: Heading, standing: Standing) {
  match standing {
    :silent => <span class="badge warning"><Icon name={icons.circle_dashed}/>{say(:silent)}</span>
    :unsettled => <span class="badge danger">
      <Icon name={icons.triangle_alert}/>{say(:unsettled)}
    </span>
    :agreed(choice) => <span class="badge success">
      <Icon name={icons.check}/>{label_of(heading, choice)}
    </span>
    :decided(choice) => <span class="badge success">
      <Icon name={icons.phone}/>{label_of(heading, choice)}
    </span>
  }
}

// A mark is made on its notice's day, so this leaves out the date.
pub view MarkBadge(heading: Heading, marked: Marked) {
  when = locale.time(school_time.time_of_day(marked.at))

  match marked.mark {
    :checked_out(choice) => <span class="badge primary mark">
      <Icon name={icons.door_open}/>{say(:checked_out(when, label_of(heading, choice)))}
    </span>
    :absent => <span class="badge mark"><Icon name={icons.user_x}/>{say(:absent(when))}</span>
  }
}
