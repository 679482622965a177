import ./lessons
import ./rules/sketch { Sketch }
import ./views/board { Board }

var sketch = Sketch(lessons.all[0].puzzle().clues)

view Page() {
  <div class="page dark">
    <header class="masthead"><h1>"Turns of Copper Wire"</h1></header>
    <main><Board sketch={@sketch}/></main>
  </div>
}
