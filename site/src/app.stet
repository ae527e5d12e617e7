import icons { Icon }
import widgets/tooltips { Tooltips }
import ./state/browser_speaker { BrowserSpeaker }
import ./state/dialogs
import ./state/keys
import ./state/sound { Speaker }
import ./views/blotter { Blotter }
import ./views/counter { Counter }
import ./views/inspection { Inspection }
import ./views/instructions { Instructions }
import ./views/layers { Layers }
import ./views/rack { Rack }
import ./views/writing { Writing }

with Speaker = BrowserSpeaker {}

view Page() {
  <div class="dark page" on.keydown={keys.press(event)}>
    <header id="top">
      <hgroup>
        <h1>"Fold the Letter Shut"</h1>
        <p>"Address in front, seal behind, and not a word of gossip showing."</p>
      </hgroup>
      <Rack/>
      <SoundSwitch/>
      <Instructions/>
    </header>
    <main><Blotter/><Counter/><Layers/></main>
    if dialogs.is_inspecting { <Inspection/> }
    if dialogs.is_writing { <Writing/> }
    <Tooltips/>
  </div>
}

view SoundSwitch() {
  <button
    class="ghost icon"
    aria-label="Sound"
    aria-pressed={sound.is_on}
    data-tip="Sound, and Mr. Pry’s voice"
    on.click={sound.toggle()}
  >
    <Icon name={if sound.is_on { icons.volume_2 } else { icons.volume_x }}/>
  </button>
}
