import browser
import site
import widgets/tooltips
import ./fingers
import ./game
import ./keys
import ./views/advice { HintCard }
import ./views/board { Board }
import ./views/guide { Guide }
import ./views/shelves { BadLinkNotice, Introduction, Picker, Shelves }
import ./views/status { Status }
import ./views/tools { Tools }

const config = site.Config { base: "./" }

view Page() {
  // If a shorter message made the page too short for where it's scrolled to, the board would jump
  // under the player's hand. So each press keeps the page long enough to stay where it is.
  var scrolled_at_press = 0.0

  <div
    class="page dark"
    style.touch-action={fingers.page_gestures}
    style.min-height="calc(100dvh + {@scrolled_at_press}px)"
    on.pointerdown={
      @scrolled_at_press = distance_scrolled()
      fingers.watch_for_pinch(event)
    }
    on.keydown={
      @scrolled_at_press = distance_scrolled()
      keys.run_shortcut(event)
    }
  >
    <header class="masthead">
      <h1>"Turns of Copper Wire"</h1>
      <Shelves/>
    </header>
    <main>
      <div class="about">
        <Picker/>
        <BadLinkNotice/>
        <Introduction/>
      </div>
      <div class="bench" on.keydown={keys.steer(event)}>
        <Board/>
        <Tools/>
      </div>
      <div class="notes">
        <Status/>
        if not game.is_solved { <HintCard/> }
        <Guide/>
      </div>
    </main>
    <tooltips.Tooltips/>
  </div>
}

// It's never negative, though Safari says so while the page is pulled down past its top.
fn distance_scrolled() -> F64 { max(window.scroll_y, 0.0) }
