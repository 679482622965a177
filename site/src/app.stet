import site
import widgets/tooltips
import ./game
import ./keys
import ./views/advice { HintCard }
import ./views/board { Board }
import ./views/guide { Guide }
import ./views/shelves { Introduction, Picker, Shelves }
import ./views/status { Status }
import ./views/tools { Tools }

const config = site.Config { base: "./" }

view Page() {
  <div class="page dark" on.keydown={keys.run_shortcut(event)}>
    <header class="masthead">
      <h1>"Turns of Copper Wire"</h1>
      <Shelves/>
    </header>
    <main>
      <div class="about">
        <Picker/>
        <Introduction/>
      </div>
      <div class="bench" on.keydown={keys.steer(event)}>
        <Board/>
        <Tools/>
      </div>
      <div class="notes">
        <Status/>
        if not game.is_solved { <HintCard/> }
        <Guide/>
      </div>
    </main>
    <tooltips.Tooltips/>
  </div>
}
