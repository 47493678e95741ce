import ./canvases
import ./chart { Chart }
import ./controls { Controls }
import ./expedition { Expedition }
import ./game
import ./guide { Guide }
import ./help { Help }
import ./keys
import ./lake
import ./logbook { Logbook }
import ./mark_list { MarkList }
import ./motion
import ./paint
import ./readings { Readings }
import ./recorder { Recorder }
import ./saving
import ./sounds { SoundSwitch }
import ./voices

// An expedition is only made as the page opens. So every handler, action and task has to go through
// its methods, which never shorten or reorder a lake's log.
claim never uses Expedition.new except [saving.expedition]

// A graphics reset wipes every canvas. So each has to be painted on every frame, or kept painted.
claim never uses paint.fresh_pen except [motion.animate, canvases.keep_painted]

view Page() {
  <main
    class="dark"
    style.--chart-shape="{paint.chart_width} / {paint.chart_height}"
    style.--mud={voices.green}
    style.--stone={voices.blue}
    style.--metal={voices.gold}
    on.keydown={keys.press(event)}
  >
    <header>
      <h1>"The Bell Under the Lake"</h1>
      <Tally/>
      <div class="row"><SoundSwitch/><Help/></div>
    </header>
    <div class="water">
      <Chart/>
      <Controls/>
      <Recorder/>
    </div>
    <aside>
      <Guide/>
      <Readings/>
      <MarkList/>
      <Logbook/>
    </aside>
  </main>
}

view Tally() {
  number = game.hunt.lake.number
  vanes = lake.vane_count(number).with_noun("weathervane")

  <p id="tally">"Lake {number} · {vanes} · {Int(game.bells_raised).with_noun("bell")} raised"</p>
}
