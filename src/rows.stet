// The rows that the server saves. A form shows the message that follows each `where`.
import calls
import time
import ../share/school_time

pub type Name = Text
  where not it.is_blank() and it.char_count() <= 100, "Enter a name of up to 100 characters."

pub type Reading = Text where it.char_count() <= 100, "Keep the reading to 100 characters."

pub type ClassName = Text
  where not it.is_blank() and it.char_count() <= 40, "Enter a class of up to 40 characters."

// `reading` is the name in kana, since a name in kanji can't be sorted or said without it.
pub data Child { name: Name, reading: Reading, class_name: ClassName, has_left: Bool = false }

pub type Relation = mother | father | grandparent | other

pub type Phone = Text where it.char_count() <= 30, "Keep the phone number to 30 characters."

pub type Title = Text
  where not it.is_blank() and it.char_count() <= 100, "Enter a title of up to 100 characters."

pub type Body = Text where it.char_count() <= 4_000, "Keep the notice to 4,000 characters."
pub type ChoiceLabel = Text where it.char_count() <= 60, "Keep each choice to 60 characters."

// What a notice says, which is fixed once it's sent. `day` is the day that it's about, and
// `has_door` is whether its children are checked out on that day.
pub data Wording {
  title: Title,
  body: Body,
  choices: List<ChoiceLabel>,
  day: time.Date,
  has_door: Bool = false,
}

pub data Notice {
  wording: Wording,
  deadline: Moment,
  reminded_at: Moment? = none,
  is_cancelled: Bool = false,
}

pub type Phase = open | past_deadline | closed | cancelled

// The rules and the code both call this, so only its claims would notice a mistake in it. They use
// nothing from school_time, and stop where the calendar does.
pub fn Notice.phase(self, now: Moment) -> Phase {
  // Midnight in Japan is 15:00 UTC.
  spec is_day_over = now >= @wording.day.start_of_day() + 15h
  claim (result is :cancelled) == @is_cancelled
  claim if now < end_of_calendar and not @is_cancelled {
    (result is :closed) == is_day_over
      and (result is :open) == (not is_day_over and now <= @deadline)
  }

  if @is_cancelled { return :cancelled }
  if school_time.date(now) > @wording.day { return :closed }
  if now > @deadline { :past_deadline } else { :open }
}

// The year 10000 begins in Japan.
const end_of_calendar = time.Date { year: 9999, month: 12, day: 31 }.start_of_day() + 15h

// Time only takes a notice from open to past its deadline, and from those to closed.
pub proof fn time_never_reopens(notice: Notice, earlier: Moment, later: Moment) {
  require earlier <= later

  claim if notice.phase(later) is :open { notice.phase(earlier) is :open }
  claim if notice.phase(earlier) is :closed | :cancelled {
    notice.phase(later) == notice.phase(earlier)
  }
}

pub fn Notice.check_not_closed(self, now: Moment) {
  claim succeeds == (@phase(now) is :open | :past_deadline)

  match @phase(now) {
    :closed => fail calls.invalid("This notice is closed, since its day has passed.")
    :cancelled => fail calls.invalid("Reception has cancelled this notice.")
    :open | :past_deadline => {}
  }
}

pub fn Notice.check_offers(self, choice: Int) {
  claim succeeds == (0 <= choice < @wording.choices.size)

  if not (0 <= choice < @wording.choices.size) {
    fail calls.invalid("That isn't one of the choices.")
  }
}

pub type Message = Text
  where not it.is_blank() and it.char_count() <= 1_000, "Enter a message of up to 1,000 characters."

pub type Note = Text where it.char_count() <= 500, "Keep the note to 500 characters."

// `spoke_with` is the guardian who was on the phone, or none if it was someone else.
pub data Decision { choice: Int, spoke_with: Text?, note: Note }

// What happened at the door.
pub type Mark = checked_out(choice: Int) | absent

// A choice is known by its position among the notice's.
pub type Act =
  | answered(choice: Int)
  | decided(Decision)
  | wrote(Message)               // A guardian's message.
  | replied(Message)             // Reception's message.
  | read                         // Reception has read the messages so far.
  | withdrew(guardian_id: Text)  // They're no longer a guardian, so their answer stops counting.
  | marked(Mark)
  | unmarked  // Reception has undone the mark.

// One thing that someone did about a child on a notice. All of those, in order, are the child's
// *thread*, which the page and the documents call their history.
pub data Entry { author_id: Text, at: Moment, act: Act }

// How many answers, and how many messages, one guardian may add about one child on one notice.
// Entries are never removed, and each is sent to every page that shows the child.
pub const guardian_allowance = 50

// Whether both are one guardian's answers, or both are one guardian's messages.
pub fn Entry.shares_allowance(self, other: Entry) -> Bool {
  @author_id == other.author_id
    and (@act, other.act) is (:answered(_), :answered(_)) | (:wrote(_), :wrote(_))
}
