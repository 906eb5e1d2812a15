// The mail that tells a guardian to look at a notice. Mailboxes get shared and forwarded, so it has
// only the notice's title, and never a child's name, an answer or a message.
import error
import json { Json }
import logging
import smtp
import server/backend { Tx }
import server/jobs
import server/mail
import ../share/school_time
import ./access
import ./account_mail
import ./mail_settings { Mailer }
import ./marks
import ./rows { Notice }
import ./standing
import ./state { database, State }
import ./threads

// The server doesn't know which language a guardian reads, so each mail has both.
pub table Reason | japanese: Str                                  | english: Str {
  sent           | "新しいお知らせがあります"                     | "There's a new notice"
  reminder       | "まだご回答がありません"                       | "We're still waiting for your answer"
  unsettled      | "保護者間で回答が分かれています"               | "Your child's guardians have given different answers"
  decided        | "お電話での決定を記録しました"                 | "Reception has recorded a decision made by phone"
  replied        | "受付からメッセージがあります"                 | "Reception has sent you a message"
  cancelled      | "お知らせが取り消されました"                   | "A notice has been cancelled"
  changed        | "お子さまの回答が変わりました。ご確認ください" | "Your child's answer has changed. Please check it"
  checked_out    | "お子さまが退出しました"                       | "Your child has been checked out"
  absent         | "お子さまを欠席と記録しました"                 | "Your child has been marked absent"
  corrected      | "受付が記録を訂正しました。ご確認ください"     | "Reception has corrected its record. Please check it"
}

Reason is Json { is_saved = true }

// `child_ids` are the children whom it's about. A mail about a mark has that mark's place in its
// thread, since the child may have another mark by the time that it goes.
data Alert {
  reason: Reason,
  person_id: Text,
  notice_id: Text,
  child_ids: List<Text>,
  mark_position: Int? = none,
}

Alert is Json { is_saved = true }

data Alerts {}

Alerts is jobs.Queue {
  name = "alerts"
  Value = Alert
}

// Queues one mail for each guardian of these children, however many of them they have, apart from
// whoever is making the change. Returns how many that is.
pub fn tell_guardians(
  db: State,
  edit tx: Tx,
  reason: Reason,
  notice_id: Str,
  child_ids: [Text],
  mark_position: Int? = none,
) -> ignorable Int {
  claim every child_id in child_ids { are_told(db, old tx.user_id, reason, notice_id, child_id) }

  var families = Map<Text, List<Text>>()
  for done, child_id in child_ids {
    invariant every earlier in child_ids[..done] { lists_all(families, db, tx.user_id, earlier) }

    person_ids = db.guardians_of(child_id)
    for seen, person_id in person_ids {
      invariant every earlier in child_ids[..done] { lists_all(families, db, tx.user_id, earlier) }
      invariant every earlier in person_ids[..seen] {
        earlier == tx.user_id or families.get(earlier)?.has(child_id) == true
      }

      if person_id != tx.user_id { families.get_or_insert(person_id, []).push(child_id) }
    }
  }

  for person_id, theirs in families {
    invariant every earlier, children in families {
      _rest.has(earlier) or any queue(_, alert) returned _ {
        alert.reason == reason
          and alert.person_id == earlier
          and alert.notice_id == notice_id
          and identical(alert.child_ids, children)
      }
    }

    queue(edit tx, Alert { reason, person_id, notice_id, child_ids: theirs, mark_position })
  }

  families.size
}

spec fn lists_all(
  families: Map<Text, List<Text>>,
  db: State,
  author_id: Str,
  child_id: Str,
) -> Bool {
  every person_id: Text {
    person_id == author_id
      or db.guardians.row((child_id, person_id)) is none
      or families.get(person_id)?.has(child_id) == true
  }
}

fn queue(edit tx: Tx, alert: Alert) { Alerts {}.add(edit tx, alert.notice_id, alert) }

// Whether this mail about the child has been queued for each of their guardians, apart from
// `author_id`.
pub spec fn are_told(
  db: State,
  author_id: Str,
  reason: Reason,
  notice_id: Str,
  child_id: Str,
) -> Bool {
  every person_id: Text {
    person_id == author_id
      or db.guardians.row((child_id, person_id)) is none
      or any queue(_, alert) returned _ {
        alert.reason == reason
          and alert.person_id == person_id
          and alert.notice_id == notice_id
          and alert.child_ids.has(child_id)
      }
  }
}

// Sends the queued mail until the server stops.
pub fn send_queued() {
  (mailer, site_url) = account_mail.read_settings() catch e {
    logging.warn("guardians won't be told of notices, since mail can't be sent: {e}")
    return
  }

  Alerts {}.run_calls(
    database,
    :one_peer,
    job => send(mailer, site_url, job.value, job.idempotency_key),
  )
}

// What becomes of a mail when it's tried.
type Fate = due | waits_for_undo | dropped

// A try may come long after the change, so a mail is due only if it's still theirs and true.
fn fate_of(db: State, alert: Alert, notice: Notice, now: Moment) -> Fate {
  spec is_theirs = any child_id in alert.child_ids {
    db.guardians.row((child_id, alert.person_id)) is not none
      and if alert.mark_position is some(at) {
        marks.mark_at(threads.of(db.entries, alert.notice_id, child_id), at) is not none
      }
  }

  spec is_awaited = any child_id in alert.child_ids {
    db.guardians.row((child_id, alert.person_id)) is not none
      and standing.by_the_rules(threads.of(db.entries, alert.notice_id, child_id)) is :silent
      and not marks.is_marked(threads.of(db.entries, alert.notice_id, child_id))
  }

  // Nobody is asked for an answer that they've given or can't give, or told of a notice that's off.
  claim if threads.are_numbered(db.entries) and alert.reason is :reminder {
    (result is :due) == (is_awaited and notice.phase(now) is :open)
  }

  claim if notice.is_cancelled and alert.reason is not :cancelled { result is :dropped }

  // Any other mail goes until the notice's day is over, if it's still about their child, and any
  // mark that it tells of still stands.
  claim if (alert.reason is :cancelled
        or (alert.reason is not :reminder and not notice.is_cancelled))
      and (alert.mark_position is none or threads.are_numbered(db.entries)) {
    (result is :due) == (is_theirs and school_time.date(now) <= notice.wording.day)
  }

  Alert { reason, person_id, notice_id, child_ids, mark_position } = alert
  if notice.is_cancelled and reason is not :cancelled { return :dropped }
  if reason is :reminder { return fate_of_reminder(db, alert, notice, now) }

  is_still_true = child_ids.any(child_id => {
    db.is_guardian(person_id, child_id)
      and (mark_position is none
        or access.own_mark_position(db, person_id, notice_id, child_id) == mark_position)
  })

  if is_still_true and school_time.date(now) <= notice.wording.day { :due } else { :dropped }
}

// A reminder waits while each of its silent children has a mark. Otherwise a mistaken mark during
// an outage would cost a family its reminder whenever a try came before the undo.
fn fate_of_reminder(db: State, alert: Alert, notice: Notice, now: Moment) -> Fate {
  if notice.phase(now) is not :open { return :dropped }

  Alert { person_id, notice_id, child_ids, .. } = alert
  var fate = Fate.dropped
  for child_id in child_ids {
    if not access.is_own_and_silent(db, person_id, notice_id, child_id) { continue }
    if access.own_mark_position(db, person_id, notice_id, child_id) is none { return :due }
    fate = :waits_for_undo
  }

  fate
}

fn send(mailer: Mailer, site_url: Href, alert: Alert, key: Str) {
  claim before mail.try_send(_, _) { last fate_of(_, alert, _, _) returned :due }

  db = database.state()
  notice = db.notices.get(alert.notice_id) else return
  match fate_of(db, alert, notice, Clock.now()) {
    :due => {}
    :waits_for_undo => fail jobs.again_in(1m)
    :dropped => return
  }

  wording = notice.wording
  email = (database.members().get(alert.person_id) else return).name
  address =
    smtp.Address.parse_international(email) else fail jobs.give_up(error.other("bad address"))

  (japanese, english) = (alert.reason.japanese, alert.reason.english)
  message = smtp.Mail {
    sender: smtp.Mailbox { name: "", address: mailer.sender },
    to: [smtp.Mailbox { name: "", address }],
    subject: "{japanese} / {english}",
    text: "{japanese}。\n{english}.\n\n{wording.title} ({wording.day})\n{site_url}\n",
  }

  with mail.Transport = mailer.relay { jobs.require_sent(mail.try_send(key, message)) }
}
