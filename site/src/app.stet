import ./post/round { stops }
import ./rules/dealer { deal }
import ./views/face { Face }

view Page() {
  stop = stops[0]
  sheet = deal(stop.format, stop.story.gossip, stop.seed).sheet

  <main class="dark flow">
    <h1>"Fold the Letter Shut"</h1>
    <div class="columns">
      <div id="front"><Face sheet={sheet} story={stop.story} packet={sheet.flat()}/></div>
      <div id="back">
        <Face sheet={sheet} story={stop.story} packet={sheet.flat().after(:turn)}/>
      </div>
    </div>
  </main>
}
