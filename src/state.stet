// What the server saves, and the rules that every change has to follow. Rows are held in memory,
// and each change is synced to a log on disk before the reply is sent.
import time
import server/members
import server/private_rows { Private }
import server/saved_state
import server/store
import ./change_rules
import ./roles { Role }
import ./rows { Act, Child, Entry, Name, Notice, Phone, Relation }
import ./standing
import ./threads

pub data GuardianIndexes { person: store.Index<Text> }

pub GuardianIndexes is store.Indexes<(Text, Text), Relation> {
  fn add_keys(edit self, ids: (Text, Text), _relation: Relation) { @person.add(ids.1) }
}

pub data NoticeIndexes { day: store.Index<time.Date> }

pub NoticeIndexes is store.Indexes<Text, Notice> {
  fn add_keys(edit self, _id: Text, notice: Notice) { @day.add(notice.wording.day) }
}

pub data RecipientIndexes { child: store.Index<Text> }

pub RecipientIndexes is store.Indexes<(Text, Text), ()> {
  fn add_keys(edit self, ids: (Text, Text), _row: ()) { @child.add(ids.1) }
}

// A Private row's owner is the child or the user that it's about. access.stet says who may open it.
pub type State {
  pub names: store.Table<Text, Name> = store.Table(),               // by user id
  pub phones: store.Table<Text, Private<Phone>> = store.Table(),    // by user id
  pub children: store.Table<Text, Private<Child>> = store.Table(),  // by id

  // By child and user.
  pub guardians: store.Table<(Text, Text), Relation, store.InMemory, GuardianIndexes> =
    store.Table(),

  pub notices: store.Table<Text, Notice, store.InMemory, NoticeIndexes> = store.Table(),  // by id

  // The children that each notice concerns, by notice and child.
  pub recipients: store.Table<(Text, Text), (), store.InMemory, RecipientIndexes> = store.Table(),

  // By notice, child and position, which keeps each thread together and in order.
  pub entries: store.Table<(Text, Text, Int), Private<Entry>> = store.Table(),
}

pub fn State.record(edit self, tx: saved_state.Tx, notice_id: Str, child_id: Str, act: Act) {
  spec signed = Entry { author_id: tx.user_id, at: tx.now, act }
  claim if threads.are_numbered(old @entries) {
    threads.are_numbered(@entries)
      and threads.has_added(old @entries, @entries, notice_id, child_id, signed)
  }

  entry = Entry { author_id: tx.user_id, at: tx.now, act }
  position = @entries.count_under((notice_id, child_id))
  @entries.insert((notice_id, child_id, position), Private(child_id, entry))
  proof threads.adding_at_the_size(old @entries, @entries, notice_id, child_id, signed)
}

pub fn State.record_for_each(
  edit self,
  tx: saved_state.Tx,
  notice_id: Str,
  child_ids: [Text],
  act: Act,
) {
  proved require child_ids.all_distinct(id => id)

  spec signed = Entry { author_id: tx.user_id, at: tx.now, act }
  claim if threads.are_numbered(old @entries) {
    threads.are_numbered(@entries)
      and threads.has_added_to_each(old @entries, @entries, notice_id, child_ids, signed)
  }

  // The proofs of `State.rules` need to know what each new row is, and what comes before it.
  claim every key: threads.Key {
    identical(@entries.row(key), (old @entries).row(key))
      or ((old @entries).row(key) is none
        and identical(@entries.row(key), some(Private(key.1, signed)))
        and key.0 == notice_id
        and child_ids.has(key.1))
  }

  claim if threads.are_numbered(old @entries) {
    every key: threads.Key {
      if (old @entries).row(key) is none and @entries.row(key) is not none {
        thread = threads.of(@entries, key.0, key.1)
        0 <= key.2 <= thread.size
          and identical(thread[..key.2], threads.of(old @entries, key.0, key.1))
      }
    }
  }

  for done, child_id in child_ids {
    invariant if threads.are_numbered(old @entries) {
      threads.are_numbered(@entries)
        and threads.has_added_to_each(old @entries, @entries, notice_id, child_ids[..done], signed)
    }

    invariant every key: threads.Key {
      identical(@entries.row(key), (old @entries).row(key))
        or ((old @entries).row(key) is none
          and identical(@entries.row(key), some(Private(key.1, signed)))
          and key.0 == notice_id
          and child_ids[..done].has(key.1))
    }

    @record(tx, notice_id, child_id, act)
  }
}

pub fn State.is_guardian(self, user_id: Str, child_id: Str) -> Bool {
  // The rules and the code both call this, so only this claim would notice a mistake in it.
  claim result == (@guardians.row((child_id, user_id)) is not none)

  @guardians.has((child_id, user_id))
}

// Whether the notice isn't closed, and has an answer or a call of this person's about this child
// that hasn't been withdrawn.
pub spec fn State.still_hears(
  self,
  person_id: Str,
  notice_id: Str,
  child_id: Str,
  now: Moment,
) -> Bool {
  @recipients.row((notice_id, child_id)) is not none
    and @notices.row(notice_id)?.phase(now) is not some(:closed | :cancelled)
    and standing.has_say(person_id, threads.of(@entries, notice_id, child_id))
}

// Whether any of this person's children is on the notice.
pub spec fn State.concerns(self, notice_id: Str, person_id: Str) -> Bool {
  any child_id: Text {
    @guardians.row((child_id, person_id)) is not none
      and @recipients.row((notice_id, child_id)) is not none
  }
}

pub fn State.children_of(self, user_id: Str) -> List<Text> {
  claim result.all_distinct(child_id => child_id)
  claim every child_id: Text {
    result.has(child_id) == (@guardians.row((child_id, user_id)) is not none)
  }

  @guardians.all_with_key(it => it.person, user_id).keys().map(ids => ids.0)
}

pub fn State.guardians_of(self, child_id: Str) -> List<Text> {
  claim every user_id: Text {
    result.has(user_id) == (@guardians.row((child_id, user_id)) is not none)
  }

  @guardians.all().under(child_id).keys().map(ids => ids.1)
}

pub fn State.notices_about(self, child_id: Str) -> List<Text> {
  claim every notice_id: Text {
    result.has(notice_id) == (@recipients.row((notice_id, child_id)) is not none)
  }

  @recipients.all_with_key(it => it.child, child_id).keys().map(ids => ids.0)
}

pub State is store.Tables

pub proof fn a_new_server_has_no_gaps() { claim threads.are_numbered(State {}.entries) }

pub const database = saved_state.Database<State>.new()

// Users sign in with an email address that they've shown is theirs. Their session is in a cookie.
pub const store_options: saved_state.Options = saved_state.Options {
  members: members.Options {
    token_transport: :cookie,
    names: :confirmed_emails,
    top_role: Role.admin.rank(),  // so that an admin who leaves can be removed by another
  },
}

pub State is saved_state.Stored {
  keeps_members = true
  keeps_jobs = true
  staff_role = Role.reception.rank()  // The lowest rank for an export that takes `Staff`.

  // This runs after every change, whichever mutation or job made it. If a rule is broken, nothing
  // is saved. `stet prove` shows that none can be, and state.tests breaks each one on purpose.
  fn rules(before: State, after: State, edit tx: saved_state.Tx) {
    // A new table won't compile until it's listed here, as a reminder to give it a rule.
    State {
      names: _,
      phones: _,
      children: _,
      guardians: _,
      notices: _,
      recipients: _,
      entries: _,
    } = after

    kept_contacts = tx.keeps_rule(
      "only reception sets a name, or someone else's phone",
      change_rules.reception_keeps_contacts(before, after, tx),
    )
    proved require kept_contacts

    kept_names =
      tx.keeps_rule("a name is never removed", change_rules.names_are_kept(before, after))
    proved require kept_names

    kept_roster = tx.keeps_rule(
      "only reception keeps the roster",
      change_rules.reception_keeps_roster(before, after, tx),
    )
    proved require kept_roster

    kept_enabled = tx.keeps_rule(
      "someone who is disabled isn't made a guardian",
      change_rules.new_guardians_are_enabled(before, after, tx),
    )
    proved require kept_enabled

    kept_owners = tx.keeps_rule(
      "a child's row is their own, and is never removed",
      change_rules.children_own_their_rows(before, after),
    )
    proved require kept_owners

    kept_senders = tx.keeps_rule(
      "only reception sends notices",
      change_rules.reception_sends_notices(before, after, tx),
    )
    proved require kept_senders

    kept_days = tx.keeps_rule(
      "a new notice's day is at most 366 days away",
      change_rules.new_notices_are_near(before, after, tx),
    )
    proved require kept_days

    kept_wording = tx.keeps_rule(
      "a notice's words and choices never change, and no child is taken off it",
      change_rules.notices_are_fixed(before, after),
    )
    proved require kept_wording

    kept_closed = tx.keeps_rule(
      "a closed notice isn't reopened or added to",
      change_rules.closed_notices_stay(before, after, tx),
    )
    proved require kept_closed

    kept_history = tx.keeps_rule(
      "an entry is never edited or removed",
      change_rules.entries_are_fixed(before, after),
    )
    proved require kept_history

    kept_signatures = tx.keeps_rule(
      "an entry has its true author and time",
      change_rules.entries_are_signed(before, after, tx),
    )
    proved require kept_signatures

    kept_authors = tx.keeps_rule(
      "only a child's guardian answers or writes, and only reception does the rest",
      change_rules.authors_are_entitled(before, after, tx),
    )
    proved require kept_authors

    kept_speakers = tx.keeps_rule(
      "a decision names only a current guardian, and a withdrawal only a former one",
      change_rules.entries_follow_the_roster(before, after),
    )
    proved require kept_speakers

    kept_choices = tx.keeps_rule(
      "an entry is for a child and a choice that the notice has",
      change_rules.entries_fit_their_notice(before, after),
    )
    proved require kept_choices

    kept_deadlines = tx.keeps_rule(
      "answers stop at the deadline, and everything stops once it's closed",
      change_rules.entries_are_in_time(before, after, tx),
    )
    proved require kept_deadlines

    kept_doors = tx.keeps_rule(
      "a mark is only made on the day of a notice that has a door",
      change_rules.marks_are_made_at_a_door(before, after, tx),
    )
    proved require kept_doors

    are_marks_respected = change_rules.entries_respect_marks(before, after)
    tx.guard_rule(
      "a mark fits its child's history, and stops answers and decisions until it's undone",
      are_marks_respected,
    )

    are_withdrawn = change_rules.former_guardians_are_withdrawn(before, after, tx)
    tx.guard_rule("removing a guardian withdraws their answers and calls", are_withdrawn)

    are_within_allowance = change_rules.guardians_keep_to_their_allowance(before, after)
    tx.guard_rule("a guardian adds only so many answers and messages", are_within_allowance)

    // These are proved from the fact that threads have no gaps, which `invariants` keeps true.
    if not tx.skips_proof {
      // No entry is edited either, so a new one can only go at the end.
      proved require if threads.are_numbered(before.entries) { threads.are_numbered(after.entries) }
      proved require if threads.are_numbered(before.entries) { are_withdrawn }
      proved require if threads.are_numbered(before.entries) { are_within_allowance }
      proved require if threads.are_numbered(before.entries) { are_marks_respected }
    }
  }

  // This runs after every change too, and on all the rows when a new release first starts.
  fn invariants(before: State, after: State, edit checks: saved_state.Checks) {
    no_gaps = change_rules.threads_have_no_gaps(before, after)
    checks.guard_rule("a thread is numbered from 0, with no gap", no_gaps)
    proved require if threads.are_numbered(before.entries) and no_gaps and checks.have_passed() {
      threads.are_numbered(after.entries)
    }
  }
}
