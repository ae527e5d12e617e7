import ./state/desk
import ./views/blotter { Blotter }
import ./views/counter { Counter }
import ./views/inspection { Inspection }
import ./views/layers { Layers }
import ./views/rack { Rack }

view Page() {
  <div class="dark page">
    <header><h1>"Fold the Letter Shut"</h1><Rack/></header>
    <main><Blotter/><Counter/><Layers/></main>
    if desk.is_handed_over { <Inspection/> }
  </div>
}
