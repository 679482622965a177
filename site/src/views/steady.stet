// Keeps the board still under the player's hand as messages and controls come and go.
//
// Whoever adds one has to mind where it goes:
// - Beside the board or below it, it needs nothing. `SteadyPage` keeps the page long enough, and
//   steady.css stops the scrollbar and the browser's scroll anchoring from shifting things.
// - Above the board, where `.about` is on a phone, it has to stay drawn. Hide it with the class
//   `keeps-its-room`, as `Introduction` does.
// - Between the board and its tools, it has to lie over them. Put it in an element with the class
//   `takes-no-room`, as `Board` does with a trial's notice.
// - Among the buttons, it has to share room that's always there, as Keep and Drop do in tools.css.
// - A button that takes itself away has to give the focus to another, by `pass_focus`.
//
// Then bring it and take it away in steady.tests.
import browser

// The page's outermost element. If a shorter message made the page too short for where it's
// scrolled to, the board would jump. So each press first makes the page long enough to stay where
// it is.
pub view SteadyPage(children: view(), ...div) {
  var scrolled_at_press = 0.0

  // Safari says that the distance is negative while the page is pulled down past its top.
  fn keep_length() { @scrolled_at_press = max(window.scroll_y, 0.0) }

  <div
    style.min-height="calc(100dvh + {@scrolled_at_press}px)"
    on.pointerdown={keep_length()}
    on.keydown={keep_length()}
    ...
  >
    children()
  </div>
}

// `Window.focus` would scroll to the element, and so move the board.
pub fn pass_focus(id: Str) {
  element = document.get_element_by_id(id)?.as<HTMLElement>() else panic("nothing has the id {id}")
  element.focus(prevent_scroll: true)
}
