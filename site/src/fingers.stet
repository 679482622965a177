// The rule for fingers, which tells drawing from a pinch. fingers.css tells the browser its part.
// - Only a finger that lands with no other down can draw.
// - If a second lands before the first has changed any wire, the touch is left to the browser.
// - If it lands later, it's ignored, and nothing zooms.
import browser
import ./pointer

// The board asks this of each press. A mouse or a pen may always draw.
pub fn may_draw(event: PointerEvent) -> Bool { not is_extra(event) }

// The page calls this for a press anywhere, since a pinch may have just one finger on the board.
pub fn watch_for_pinch(event: PointerEvent) {
  if is_extra(event) and pointer.grip is some(grip) and grip.is_finger and not @is_drawing {
    pointer.cancel(grip.id)
  }
}

// The page has the class `is-drawing` while this holds, for fingers.css.
pub live is_drawing = pointer.grip is some(grip) and grip.has_changed_wire

// Whether this finger landed while another was down, anywhere on the page. The browser keeps the
// count, so a lift that the page never hears of can't leave the board locked.
fn is_extra(event: PointerEvent) -> Bool {
  if not event.touch { return false }
  finger = browser.event_of(event.handle)?.as<browser.PointerEvent>()
    else panic("a pointer's event is being handled")
  not finger.is_primary
}
