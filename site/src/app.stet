import site
import widgets/tooltips
import ./fingers
import ./game
import ./keys
import ./views/advice { HintCard }
import ./views/board { Board }
import ./views/guide { Guide }
import ./views/shelves { BadLinkNotice, Introduction, Picker, Shelves }
import ./views/status { Status }
import ./views/steady { SteadyPage }
import ./views/tools { Tools }

const config = site.Config { base: "./", stylesheets: ["style.css", "src/fingers.css"] }

view Page() {
  <SteadyPage
    class="page dark"
    class.is-drawing={fingers.is_drawing}
    on.pointerdown={fingers.watch_for_pinch(event)}
    on.keydown={keys.run_shortcut(event)}
  >
    <header class="masthead">
      <h1>"Turns of Copper Wire"</h1>
      <Shelves/>
    </header>
    <main>
      <div class="about">
        <Picker/>
        <BadLinkNotice/>
        <Introduction/>
      </div>
      <div class="bench" on.keydown={keys.steer(event)}>
        <Board/>
        <Tools/>
      </div>
      <div class="messages">
        <Status/>
        if not game.is_solved { <HintCard/> }
        <Guide/>
      </div>
    </main>
    <tooltips.Tooltips/>
  </SteadyPage>
}
