import ./views/blotter { Blotter }
import ./views/counter { Counter }

view Page() {
  <div class="dark page">
    <header><h1>"Fold the Letter Shut"</h1></header>
    <main><Blotter/><Counter/></main>
  </div>
}
