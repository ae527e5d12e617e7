import ./views/blotter { Blotter }

view Page() {
  <div class="dark page">
    <header><h1>"Fold the Letter Shut"</h1></header>
    <main><Blotter/></main>
  </div>
}
