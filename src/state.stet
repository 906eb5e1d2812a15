// What the server saves, and the rules that every change has to follow. Rows are held in memory,
// and each change is synced to a log on disk before the reply is sent.
import server/members
import server/private_rows { Private }
import server/saved_state
import server/store
import ./roles { Role }
import ./rows { Child, Name }

// The owner of a Private row is the child that it's about. access.stet says who may open one.
pub type State {
  pub names: store.Table<Text, Name> = store.Table(),               // by user id
  pub children: store.Table<Text, Private<Child>> = store.Table(),  // by id
}

pub State is store.Tables

pub const database = saved_state.Database<State>.new()

// Users sign in with an email address that they've shown is theirs. Their session is in a cookie.
pub const store_options: saved_state.Options = saved_state.Options {
  members: members.Options {
    token_transport: :cookie,
    names: :confirmed_emails,
    top_role: Role.admin.rank(),  // so that an admin who leaves can be removed by another
  },
}

pub State is saved_state.Stored {
  keeps_members = true
  keeps_jobs = true
  staff_role = Role.reception.rank()  // The lowest rank for an export that takes `Staff`.

  // This runs after every change, whichever mutation or job made it. If a rule is broken, nothing
  // is saved. state.tests breaks each of them on purpose.
  fn rules(before: State, after: State, edit tx: saved_state.Tx) {
    State { names, children } = after
    is_reception = tx.role >= Role.reception.rank()

    only_own_name = names.all_changes(before.names, (id, _, _) => id == tx.user_id)
    tx.guard_rule("only reception can set someone else's name", is_reception or only_own_name)

    same_roster = children.all_changes(before.children, (_, _, _) => false)
    tx.guard_rule("only reception keeps the roster", is_reception or same_roster)

    own_rows = children.all_changes(before.children, (id, _, child) => child?.owner == id)
    tx.guard_rule("a child's row is their own, and is never removed", own_rows)
  }
}
