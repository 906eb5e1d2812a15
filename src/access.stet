// Who may see what. Queries and mutations get their rows from these functions, and don't test the
// user themselves.
import calls
import server/backend { User }
import server/private_rows { Private }
import ./roles { Role }
import ./rows { Child }
import ./state { State }

pub fn is_reception(user: User) -> Bool { user.role >= Role.reception.rank() }
pub fn is_admin(user: User) -> Bool { user.role >= Role.admin.rank() }

// Returns what's in one of a child's rows, or none if `user` may not see that child.
pub fn open<T>(user: User, stored: Private<T>) -> read T? {
  from stored

  if not is_reception(user) { return none }
  stored.read(private_rows.read_as(stored.owner))
}

// Someone else's child is refused in the same words as one who doesn't exist.
pub fn child(db: State, user: User, id: Str) -> Child {
  if db.children.get(id) is some(stored) and open(user, stored) is some(found) { return found }
  fail calls.not_found()
}
