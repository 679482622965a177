// Telling the first finger of a touch from the others.
import browser

// Whether this finger landed while another was down, anywhere on the page. The browser keeps the
// count, so a lift that the page never hears of can't leave the board locked.
pub fn is_extra(event: PointerEvent) -> Bool {
  if not event.touch { return false }
  pointer = browser.event_of(event.handle)?.as<browser.PointerEvent>()
    else panic("a pointer's event is being handled")
  not pointer.is_primary
}
