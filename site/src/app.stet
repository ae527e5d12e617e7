import widgets/tooltips { Tooltips }
import ./state/desk
import ./state/keys
import ./views/blotter { Blotter }
import ./views/counter { Counter }
import ./views/inspection { Inspection }
import ./views/instructions { Instructions }
import ./views/layers { Layers }
import ./views/rack { Rack }

view Page() {
  <div class="dark page" on.keydown={keys.press(event)}>
    <header>
      <hgroup>
        <h1>"Fold the Letter Shut"</h1>
        <p class="wide-only">"Address in front, seal behind, and not a word of gossip showing."</p>
      </hgroup>
      <Rack/>
      <Instructions/>
    </header>
    <main><Blotter/><Counter/><Layers/></main>
    if desk.is_handed_over { <Inspection/> }
    <Tooltips/>
  </div>
}
