// Keeps a tap from pressing something that it wasn't meant for. Stet drops a second tap for half a
// second, which is too short for a person who is holding a phone at the door. There are three
// guards, and each has a file in taps/:
//
// - double_tap drops the second half of a double tap, on every screen. A new button needs nothing
//   for that. But quick taps get through on one that says type="button", so give that only to a
//   button that records nothing.
// - moved_buttons refuses a guardian's tap on a button that their last answer has moved. Make any
//   new way to answer inside `moved_buttons.watch_during`.
// - pause disables reception's buttons just after a sheet has uncovered them, or a mark has moved
//   them. On the board or the door list, a button that records with one press has to be a
//   `pause.Button`, and whatever uncovers or moves those has to call `pause.start`.
import browser
import messages
import widgets/toasts
import ./taps/double_tap
import ./taps/moved_buttons

table Say      | text: Literal? {
  not_recorded | `The buttons had just moved, so your last tap wasn't recorded.`
}

Say is translated

// Draw this once, around every screen. It's how the first two guards hear of each tap.
pub view TapGuard() {
  task listen {
    window.on_pointerdown(event => double_tap.note_pointer(event), capture: true)
    window.on_click(click => check(click), capture: true)
    await until false
  }
}

fn check(click: browser.PointerEvent) {
  if click.detail == 0 { return }  // A key made it, and a key can't miss.

  // A tap that has missed doesn't begin a double tap, so these go in this order.
  if moved_buttons.is_missed_by(click) or double_tap.is_stray_second(click) { refuse(click) }
}

fn refuse(click: browser.PointerEvent) {
  click.prevent_default()
  click.stop_propagation()

  // The second half of a double tap needs no notice, but either of these may be something more.
  may_be_for_another_child =
    moved_buttons.is_watching() and not double_tap.is_on_first_button(click)
  was_held_by_stet = not click.is_trusted
  if may_be_for_another_child or was_held_by_stet {
    toasts.show(say(:not_recorded), kind: :warning)
  }
}
