// What the guards have in common. They share no state.
import browser

// This covers any tap that begins within 0.7 seconds, since a click only comes as the finger lifts.
pub const guard_time = 800ms

// The nearest element that matches `selector`, around where the click landed.
pub fn pressed(click: browser.PointerEvent, selector: Str) -> browser.Element? {
  click.target?.as<browser.Element>()?.closest(selector)
}
