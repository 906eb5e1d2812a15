// Finds a guardian's tap that has missed, because their last answer moved the buttons. Those stay
// enabled, so that a quick answer for a second child isn't lost.
import browser
import page { Rect }
import ./common { guard_time, pressed }

// `rect` is where the button was on the screen, and `top` is how far down the page.
data Place { button: browser.Element, rect: Rect, top: F64 }

var old_places = List<Place>()

// Makes a save that may move the buttons. If it does, then until a moment after it has ended, a tap
// is refused with a notice unless it lands on what was there before.
pub fn watch_during<E>(save: fn() fails E) {
  places = document.query_selector_all("main button").map(button => place_of(button))
  @old_places = copy places

  // A refusal moves them too.
  on_exit(() => keep_for_a_moment(places))
  await save()
}

pub fn is_watching() -> Bool { not @old_places.is_empty() }

pub fn is_missed_by(click: browser.PointerEvent) -> Bool {
  if @old_places.all(was => (place_of(was.button).top - was.top).abs() < 1.0) { return false }
  point = Rect { x: click.client_x, y: click.client_y, width: 1.0, height: 1.0 }
  aimed_at = @old_places.first_where(place => place.rect.overlaps(point))
  match pressed(click, "main button") {
    some(hit) => not hit.is_same_node(aimed_at?.button)
    none => aimed_at is not none
  }
}

fn place_of(button: browser.Element) -> Place {
  box = button.get_bounding_client_rect()
  rect = Rect { x: box.x, y: box.y, width: box.width, height: box.height }
  Place { button, rect, top: box.y + window.scroll_y }
}

action keep_for_a_moment(places: List<Place>) {
  restart if running

  @old_places = places
  await sleep(guard_time)
  @old_places = []
}
