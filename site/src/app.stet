import ./views/board { Board }
import ./views/tools { Tools }

view Page() {
  <div class="page dark">
    <header class="masthead"><h1>"Turns of Copper Wire"</h1></header>
    <main>
      <Board/>
      <Tools/>
    </main>
  </div>
}
