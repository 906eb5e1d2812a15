// The mail that tells a guardian to look at a notice. Mailboxes get shared and forwarded, so it has
// only the notice's title, and never a child's name, an answer or a message.
import error
import json { Json }
import logging
import smtp
import server/backend { Tx }
import server/jobs
import server/mail
import ../share/school_time
import ./account_mail
import ./mail_settings { Mailer }
import ./state { database, State }

// The server doesn't know which language a guardian reads, so each mail has both.
pub table Reason | japanese: Str                    | english: Str {
  sent           | "新しいお知らせがあります"       | "There's a new notice"
  reminder       | "まだご回答がありません"         | "We're still waiting for your answer"
  unsettled      | "保護者間で回答が分かれています" | "Your child's guardians have given different answers"
  decided        | "お電話での決定を記録しました"   | "Reception has recorded a decision made by phone"
  replied        | "受付からメッセージがあります"   | "Reception has sent you a message"
  cancelled      | "お知らせが取り消されました"     | "A notice has been cancelled"
}

Reason is Json { is_saved = true }

// `child_ids` are the children whom it's about.
data Alert { reason: Reason, person_id: Text, notice_id: Text, child_ids: List<Text> }

Alert is Json { is_saved = true }

data Alerts {}

Alerts is jobs.Queue {
  name = "alerts"
  Value = Alert
}

// Queues one mail for each guardian of these children, however many of them they have, apart from
// whoever is making the change. Returns how many that is.
pub fn tell_guardians(
  db: State,
  edit tx: Tx,
  reason: Reason,
  notice_id: Str,
  child_ids: [Text],
) -> ignorable Int {
  var families = Map<Text, List<Text>>()
  for child_id in child_ids {
    for row in db.guardians.all().under(child_id) {
      person_id = row.key().1
      if person_id != tx.user_id { families.get_or_insert(person_id, []).push(child_id) }
    }
  }

  for person_id, theirs in families {
    Alerts {}.add(edit tx, notice_id, Alert { reason, person_id, notice_id, child_ids: theirs })
  }

  families.size
}

// Sends the queued mail until the server stops.
pub fn send_queued() {
  (mailer, site_url) = account_mail.read_settings() catch e {
    logging.warn("guardians won't be told of notices, since mail can't be sent: {e}")
    return
  }

  Alerts {}.run_calls(
    database,
    :one_peer,
    job => send(mailer, site_url, job.value, job.idempotency_key),
  )
}

// A try may come long after the change, so this checks that the mail is still theirs and of use.
fn send(mailer: Mailer, site_url: Href, alert: Alert, key: Str) {
  db = database.state()
  if not alert.child_ids.any(child_id => db.is_guardian(alert.person_id, child_id)) { return }
  wording = (db.notices.get(alert.notice_id) else return).wording
  if wording.day < school_time.date(Clock.now()) { return }
  email = (database.members().get(alert.person_id) else return).name
  address =
    smtp.Address.parse_international(email) else fail jobs.give_up(error.other("bad address"))

  (japanese, english) = (alert.reason.japanese, alert.reason.english)
  message = smtp.Mail {
    sender: smtp.Mailbox { name: "", address: mailer.sender },
    to: [smtp.Mailbox { name: "", address }],
    subject: "{japanese} / {english}",
    text: "{japanese}。\n{english}.\n\n{wording.title} ({wording.day})\n{site_url}\n",
  }

  with mail.Transport = mailer.relay { jobs.require_sent(mail.try_send(key, message)) }
}
