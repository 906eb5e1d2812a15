// Keeps a tap from pressing something that it wasn't meant for. Stet drops a second tap for half a
// second, which is too short for a person who is holding a phone at the door.
import browser
import json { Json }
import messages
import page { Rect }
import widgets/toasts

table Say      | text: Literal? {
  not_recorded | `The buttons had just moved, so your last tap wasn't recorded.`
}

Say is translated

// This covers any tap that begins within 0.7 seconds, since a click only comes as the finger lifts.
const settling_time = 800ms

// Draw this once, around every screen, so that a new button needs nothing of its own.
pub view TapGuard() {
  task listen {
    // Safari's clicks don't say truly what made them.
    window.on_pointerdown(event => @is_by_finger = event.pointer_type != "mouse", capture: true)
    window.on_click(click => check(click), capture: true)
    await until false
  }
}

fn check(click: browser.PointerEvent) {
  if click.detail == 0 { return }  // A key made it, and a key can't miss.

  if not (has_missed_its_button(click) or is_stray_second(click)) { return }
  click.prevent_default()
  click.stop_propagation()

  // Just after an answer, a tap on anything else may have been meant for another child. And a tap
  // that was held may not have been a second one at all.
  is_repeat = pressed(click, "button") is some(hit) and hit.is_same_node(@first_control)
  if (not @old_places.is_empty() and not is_repeat) or not click.is_trusted {
    toasts.show(say(:not_recorded), kind: :warning)
  }
}

fn pressed(click: browser.PointerEvent, selector: Str) -> browser.Element? {
  click.target?.as<browser.Element>()?.closest(selector)
}

// ## Double taps

data Tap { at: Moment, x: F64, y: F64 }

Tap is Json

var is_by_finger = true
var first_control: browser.Element? = none

// Any tap on a control that isn't the second of a double tap is noted as the first of one.
fn is_stray_second(click: browser.PointerEvent) -> Bool {
  control = pressed(click, "a, button, label, summary, tr") else return false
  tap = Tap { at: time_of(click), x: click.client_x, y: click.client_y }

  // The first is stored, since it may load another page, as signing in does.
  if Storage.get(:tab, "first-tap") is some(stored)
      and json.try_decode<Tap>(stored) is some(first)
      and is_double(first, tap) {
    return not may_follow_first(control)
  }

  _ = Storage.set(:tab, "first-tap", json.encode(tap))
  @first_control = control
  false
}

// Stet holds a tap that comes before the page's script, and makes a click of its own for it later.
// Such a tap may be as old as the page.
fn time_of(click: browser.PointerEvent) -> Moment {
  if click.is_trusted { return Clock.now() }
  Clock.now() - Duration.from_ms(window.performance.now().to_int() else 0)
}

fn is_double(first: Tap, second: Tap) -> Bool {
  reach = if @is_by_finger { 24.0 } else { 4.0 }
  0s <= second.at - first.at < settling_time
    and (second.x - first.x).abs() <= reach
    and (second.y - first.y).abs() <= reach
}

fn may_follow_first(control: browser.Element) -> Bool {
  is_same = control.is_same_node(@first_control)

  // Stet knows a mouse's double click, so this only stops a button or a row that has come under it.
  if not @is_by_finger { return is_same or not control.matches("button, tr") }

  // Any button may record something, unless it says type="button", as "Next page" does.
  is_same and not control.matches("button:not([type=button])")
}

// ## Reception's buttons

// Call this when the door list's rows move or a sheet closes. A button there that records with one
// press is disabled while it runs.
pub action let_settle() {
  restart if running

  await sleep(settling_time)
}

// ## A guardian's buttons
// These stay enabled, so that a quick answer for a second child isn't lost.

// `rect` is where the button was on the screen, and `top` is how far down the page.
data Place { button: browser.Element, rect: Rect, top: F64 }

var old_places = List<Place>()

fn place_of(button: browser.Element) -> Place {
  box = button.get_bounding_client_rect()
  rect = Rect { x: box.x, y: box.y, width: box.width, height: box.height }
  Place { button, rect, top: box.y + window.scroll_y }
}

// Makes a save that may move the buttons. If it does, then until a moment after it has ended, a tap
// is refused with a notice unless it lands on what was there before.
pub fn minding_moves<E>(save: fn() fails E) {
  places = document.query_selector_all("main button").map(button => place_of(button))
  @old_places = copy places

  // A refusal moves them too.
  on_exit(() => keep_for_a_moment(places))
  await save()
}

action keep_for_a_moment(places: List<Place>) {
  restart if running

  @old_places = places
  await sleep(settling_time)
  @old_places = []
}

fn has_missed_its_button(click: browser.PointerEvent) -> Bool {
  if @old_places.all(was => (place_of(was.button).top - was.top).abs() < 1.0) { return false }
  point = Rect { x: click.client_x, y: click.client_y, width: 1.0, height: 1.0 }
  aimed_at = @old_places.first_where(place => place.rect.overlaps(point))
  match pressed(click, "main button") {
    some(hit) => not hit.is_same_node(aimed_at?.button)
    none => aimed_at is not none
  }
}
