// How much of a child's history reception's screen has shown. Each press sends that, and the server
// refuses it if there's more.
import ../../src/shown { Basis, Heading, Row }

pub fn revision_of(row: Row) -> Int { row.history.size }

pub fn basis_of(heading: Heading, row: Row) -> Basis {
  Basis { notice_id: heading.id, child_id: row.child_id, revision: revision_of(row) }
}
