// What the server saves, and the rules that every change has to follow. Rows are held in memory,
// and each change is synced to a log on disk before the reply is sent.
import time
import server/members
import server/private_rows { Private }
import server/saved_state
import server/store
import ./roles { Role }
import ./rows { Act, Child, Entry, Name, Notice, Phone, Relation }

pub data GuardianIndexes { person: store.Index<Text> }

pub GuardianIndexes is store.Indexes<(Text, Text), Relation> {
  fn add_keys(edit self, ids: (Text, Text), _relation: Relation) { @person.add(ids.1) }
}

pub data NoticeIndexes { day: store.Index<time.Date> }

pub NoticeIndexes is store.Indexes<Text, Notice> {
  fn add_keys(edit self, _id: Text, notice: Notice) { @day.add(notice.wording.day) }
}

pub data RecipientIndexes { child: store.Index<Text> }

pub RecipientIndexes is store.Indexes<(Text, Text), ()> {
  fn add_keys(edit self, ids: (Text, Text), _row: ()) { @child.add(ids.1) }
}

// A Private row's owner is the child or the user that it's about. access.stet says who may open it.
pub type State {
  pub names: store.Table<Text, Name> = store.Table(),               // by user id
  pub phones: store.Table<Text, Private<Phone>> = store.Table(),    // by user id
  pub children: store.Table<Text, Private<Child>> = store.Table(),  // by id

  // By child and user.
  pub guardians: store.Table<(Text, Text), Relation, store.InMemory, GuardianIndexes> =
    store.Table(),

  pub notices: store.Table<Text, Notice, store.InMemory, NoticeIndexes> = store.Table(),  // by id

  // The children that each notice concerns, by notice and child.
  pub recipients: store.Table<(Text, Text), (), store.InMemory, RecipientIndexes> = store.Table(),

  // By notice, child and id, which keeps each thread together and in order.
  pub entries: store.Table<(Text, Text, Text), Private<Entry>> = store.Table(),
}

pub fn State.record(edit self, edit tx: saved_state.Tx, notice_id: Str, child_id: Str, act: Act) {
  entry = Entry { author_id: tx.user_id, at: tx.now, act }
  @entries.insert((notice_id, child_id, tx.new_id()), Private(child_id, entry))
}

pub fn State.is_guardian(self, user_id: Str, child_id: Str) -> Bool {
  @guardians.has((child_id, user_id))
}

pub fn State.children_of(self, user_id: Str) -> List<Text> {
  @guardians.all_with_key(it => it.person, user_id).keys().map(ids => ids.0)
}

pub fn State.notices_about(self, child_id: Str) -> List<Text> {
  @recipients.all_with_key(it => it.child, child_id).keys().map(ids => ids.0)
}

pub State is store.Tables

pub const database = saved_state.Database<State>.new()

// Users sign in with an email address that they've shown is theirs. Their session is in a cookie.
pub const store_options: saved_state.Options = saved_state.Options {
  members: members.Options {
    token_transport: :cookie,
    names: :confirmed_emails,
    top_role: Role.admin.rank(),  // so that an admin who leaves can be removed by another
  },
}

pub State is saved_state.Stored {
  keeps_members = true
  keeps_jobs = true
  staff_role = Role.reception.rank()  // The lowest rank for an export that takes `Staff`.

  // This runs after every change, whichever mutation or job made it. If a rule is broken, nothing
  // is saved. state.tests breaks each of them on purpose.
  fn rules(before: State, after: State, edit tx: saved_state.Tx) {
    State { names, phones, children, guardians, notices, recipients, entries } = after
    is_reception = tx.role >= Role.reception.rank()

    only_own_contact = names.all_changes(before.names, (id, _, _) => id == tx.user_id)
      and phones.all_changes(before.phones, (id, _, _) => id == tx.user_id)
    tx.guard_rule(
      "only reception can set someone else's name or phone",
      is_reception or only_own_contact,
    )

    same_roster = children.all_changes(before.children, (_, _, _) => false)
      and guardians.all_changes(before.guardians, (_, _, _) => false)
    tx.guard_rule("only reception keeps the roster", is_reception or same_roster)

    own_rows = children.all_changes(before.children, (id, _, child) => child?.owner == id)
    tx.guard_rule("a child's row is their own, and is never removed", own_rows)

    same_notices = notices.all_changes(before.notices, (_, _, _) => false)
      and recipients.all_changes(before.recipients, (_, _, _) => false)
    tx.guard_rule("only reception sends notices", is_reception or same_notices)

    same_words = notices.all_changes(before.notices, (_, old_notice, new_notice) => {
      old_notice is none or old_notice?.wording == new_notice?.wording
    })

    tx.guard_rule("a notice's words and choices never change", same_words)
    tx.guard_rule(
      "no child is taken off a notice",
      recipients.all_old_rows(before.recipients, _ => false),
    )

    only_unclosed = notices.all_old_rows(
      before.notices,
      notice => notice.phase(tx.now) is :open | :past_deadline,
    )
      and recipients.all_changes(before.recipients, ((id, _), _, _) => {
        before.notices.get(id)?.phase(tx.now) is not some(:closed | :cancelled)
      })

    tx.guard_rule("a closed notice isn't reopened or added to", only_unclosed)

    tx.guard_rule(
      "an entry is never edited or removed",
      entries.all_old_rows(before.entries, _ => false),
    )

    is_signed = all_new_entries(before, after, (_, _, entry) => {
      entry.author_id == tx.user_id and entry.at == tx.now
    })

    tx.guard_rule("an entry has its true author and time", is_signed)

    is_entitled = all_new_entries(before, after, (_, child_id, entry) => match entry.act {
      :answered(_) | :wrote(_) => before.is_guardian(tx.user_id, child_id)
      :decided(_) | :replied(_) | :read | :withdrew(_) => is_reception
    })

    tx.guard_rule(
      "only a child's guardian answers or writes, and only reception does the rest",
      is_entitled,
    )

    is_offered = all_new_entries(before, after, (notice_id, child_id, entry) => {
      notice = notices.get(notice_id) else return false
      recipients.has((notice_id, child_id)) and match entry.act {
        :answered(choice) => 0 <= choice < notice.wording.choices.size
        :decided(decision) => 0 <= decision.choice < notice.wording.choices.size
        else => true
      }
    })

    tx.guard_rule("an entry is for a child and a choice that the notice has", is_offered)

    is_in_time = all_new_entries(before, after, (notice_id, _, entry) => {
      phase = before.notices.get(notice_id)?.phase(tx.now)
      phase == :open or (phase == :past_deadline and entry.act is not :answered(_))
    })

    tx.guard_rule("answers stop at the deadline, and everything stops once it's closed", is_in_time)
  }
}

// Whether each entry that has been saved belongs to the child in its key, and passes `rule`. That's
// given the notice's id, the child's id and the entry.
fn all_new_entries(before: State, after: State, rule: fn(Text, Text, Entry) -> Bool) -> Bool {
  after.entries.all_changes(before.entries, ((notice_id, child_id, _), _, stored) => {
    added = stored else return true
    added.read(private_rows.read_as(child_id)) is some(entry) and rule(notice_id, child_id, entry)
  })
}
