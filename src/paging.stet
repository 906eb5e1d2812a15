// Divides a long list into pages, which are numbered from 1.
import calls

const page_size = 10

pub data Page<T> { items: List<T>, number: Size, count: Size }

// A number that's out of range gives the nearest page.
pub fn page_of<T: Owned>(
  ids: [Text],
  wanted: Int,
  describe: fn(Text) -> T fails calls.CallError,
) -> Page<T> {
  count = max(1, ids.size.ceil_div(page_size))
  number = wanted.clamp(1, count)
  start = (number - 1) * page_size
  Page {
    items: ids[start..min(start + page_size, ids.size)].map(id => describe(id)),
    number,
    count,
  }
}
