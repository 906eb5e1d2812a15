// One class can be spelled in several ways, so its children are found by their `class_key`.
import locale
import extra/data_table { FilterOption }
import ../../src/children { ListedChild }

// Given each child's class key and spelling, returns a name for each key, which is its first.
pub fn names(spellings: [(Text, Text)]) -> Map<Text, Text> {
  var found = Map<Text, Text>()
  for (class_key, spelling) in spellings {
    if not found.has(class_key) { found[class_key] = spelling }
  }

  found
}

// Those who have left come last, so that a class can be respelled without editing them.
pub fn names_in(roster: [ListedChild]) -> Map<Text, Text> {
  names(
    roster
      .sorted_by(child => child.details.has_left)
      .map(child => (child.class_key, Text(child.details.class_name)))
  )
}

// One entry for each class, for the filter on a table's `class_key` column.
pub fn filter_options(classes: Map<Text, Text>) -> List<FilterOption> {
  var options = classes.map((class_key, name) => FilterOption { value: class_key, label: name })
  locale.sort_by(edit options, option => option.value)
  options
}
