// Chooses the children that a notice concerns, by class or by name. A form reads it as `child_ids`.
import messages
import text_search
import widgets/combobox { Option }
import ../../src/children { ListedChild }
import ./classes

table Say                 | text: Literal? {
  classes                 | `Whole classes`
  find                    | `Find a child by name`
  chosen(count: Int)      | `{count, plural, one {# child} other {# children}} chosen`
  unreachable(count: Int) | `{count, plural, one {# of them has} other {# of them have}} no guardian here, so you'll need to phone.`
}

Say is translated

pub view ChildPicker(roster: List<ListedChild>) {
  var chosen: List<Option> = []
  var typed = ""
  live enrolled = roster.filter(child => not child.details.has_left)
  live class_names = classes.names_in(@enrolled)
  live chosen_ids = Set.of(@chosen.map(option => option.value))
  live unreachable =
    roster.count(child => @chosen_ids.has(child.id) and child.guardian_names.is_empty())
  live found = @enrolled
    .filter(child => text_search.contains("{child.details.name} {child.details.reading}", @typed))
    .map(option_for)

  fn options_in(class_key: Str) -> List<Option> {
    @enrolled.filter(child => child.class_key == class_key).map(option_for)
  }

  fn has_class(class_key: Str) -> Bool {
    options_in(class_key).all(option => @chosen_ids.has(option.value))
  }

  fn toggle_class(class_key: Str) {
    (members, had_class) = (options_in(class_key), has_class(class_key))
    @chosen.retain(option => not members.any(member => member.value == option.value))
    if not had_class { @chosen.extend(members) }
  }

  <div class="row" role="group" aria-label={say(:classes)}>
    for class_key, class_name in @class_names {
      <button
        type="button"
        class="small toggle"
        aria-pressed={has_class(class_key)}
        on.click={toggle_class(class_key)}
      >
        {class_name}
      </button>
    }
  </div>
  <div>
    <combobox.MultiSelect
      name="child_ids"
      aria-label={say(:find)}
      placeholder={say(:find)}
      chosen={@chosen}
      options={@found}
      on.search={@typed = value}
      on.change={@chosen = value}
    />
  </div>
  <p class="muted" role="status">{say(:chosen(@chosen.size))}</p>
  if @unreachable > 0 {
    <p class="alert warning">{say(:unreachable(@unreachable))}</p>
  }
}

fn option_for(child: ListedChild) -> Option {
  Option { value: child.id, label: "{child.details.name} ({child.details.class_name})" }
}
