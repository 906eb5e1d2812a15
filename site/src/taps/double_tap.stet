// Finds the second half of a double tap, whatever has come under the finger since the first.
import browser
import json { Json }
import ./common { guard_time, pressed }

data Tap { at: Moment, x: F64, y: F64 }

Tap is Json

var is_by_finger = true
var first_control: browser.Element? = none

// Call this as a pointer goes down, since Safari's clicks don't say truly what made them.
pub fn note_pointer(down: browser.PointerEvent) { @is_by_finger = down.pointer_type != "mouse" }

// Any tap on a control that isn't the second of a double tap is noted as the first of one.
pub fn is_stray_second(click: browser.PointerEvent) -> Bool {
  control = pressed(click, "a, button, label, summary, tr") else return false
  tap = Tap { at: time_of(click), x: click.client_x, y: click.client_y }

  // The first is stored, since it may load another page, as signing in does.
  if Storage.get(:tab, "first-tap") is some(stored)
      and json.try_decode<Tap>(stored) is some(first)
      and is_double(first, tap) {
    return not may_follow_first(control)
  }

  _ = Storage.set(:tab, "first-tap", json.encode(tap))
  @first_control = control
  false
}

// Whether it's on the button that the first tap pressed.
pub fn is_on_first_button(click: browser.PointerEvent) -> Bool {
  pressed(click, "button") is some(hit) and hit.is_same_node(@first_control)
}

// Stet holds a tap that comes before the page's script, and makes a click of its own for it later.
// Such a tap may be as old as the page.
fn time_of(click: browser.PointerEvent) -> Moment {
  if click.is_trusted { return Clock.now() }
  Clock.now() - Duration.from_ms(window.performance.now().to_int() else 0)
}

fn is_double(first: Tap, second: Tap) -> Bool {
  reach = if @is_by_finger { 24.0 } else { 4.0 }
  0s <= second.at - first.at < guard_time
    and (second.x - first.x).abs() <= reach
    and (second.y - first.y).abs() <= reach
}

fn may_follow_first(control: browser.Element) -> Bool {
  is_same = control.is_same_node(@first_control)

  // Stet knows a mouse's double click, so this only stops a button or a row that has come under it.
  if not @is_by_finger { return is_same or not control.matches("button, tr") }

  // Any button may record something, unless it says type="button", as "Next page" does.
  is_same and not control.matches("button:not([type=button])")
}
