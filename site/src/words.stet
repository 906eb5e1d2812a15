// Words that several screens use.
import messages
import ../../src/roles { Role }
import ../../src/rows { Relation }

table Say     | text: Literal? {
  mother      | `Mother`
  father      | `Father`
  grandparent | `Grandparent`
  other       | `Other guardian`
  guardian    | `Guardian`
  reception   | `Reception`
  admin       | `Admin`
  cancel      | `Cancel`
  save        | `Save`
  saved       | `Saved.`
}

Say is translated

pub fn cancel() -> Text { say(:cancel) }
pub fn save() -> Text { say(:save) }
pub fn saved() -> Text { say(:saved) }

pub fn relation(kind: Relation) -> Text {
  say(match kind {
    :mother => :mother
    :father => :father
    :grandparent => :grandparent
    :other => :other
  })
}

pub fn role(kind: Role) -> Text {
  say(match kind {
    :guardian => :guardian
    :reception => :reception
    :admin => :admin
  })
}
