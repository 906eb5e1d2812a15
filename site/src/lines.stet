// The children on a notice, in the order that the board and the door list both start from.
import fields
import ../../src/shown { Row }
import ./notice_parts { Kind, kind_of }

// What a table sorts and searches. `position` leads back to the board's row.
pub data Line {
  position: Int,
  id: Text,
  name: Text,
  reading: Text,
  class_name: Text,
  class_key: Text,
  kind: Kind,
  has_unread: Bool,
}

pub Line is fields.Fields

pub fn lines_of(rows: [Row], show: Kind?) -> List<Line> {
  var lines = List<Line>()
  for position, row in rows {
    if show is some(kind) and kind != kind_of(row.standing) { continue }
    Row { child_id, name, reading, class_name, class_key, .. } = row
    lines.push(Line {
      position,
      id: child_id,
      name,
      reading: if reading.is_empty() { name } else { reading },
      class_name,
      class_key,
      kind: kind_of(row.standing),
      has_unread: row.has_unread,
    })
  }

  lines.sort_by(line => (rank_of(rows[line.position]), line.class_key[..], line.reading[..]))
  lines
}

// The unsettled come first and then the silent. The rest go by what was agreed.
fn rank_of(row: Row) -> Int {
  match row.standing {
    :unsettled => -2
    :silent => -1
    :agreed(choice) | :decided(choice) => choice
  }
}
