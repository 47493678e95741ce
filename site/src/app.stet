import ./chart { Chart }
import ./controls { Controls }
import ./guide { Guide }
import ./logbook { Logbook }
import ./readings { Readings }
import ./recorder { Recorder }

view Page() {
  <main class="dark">
    <header>
      <h1>"The Bell Under the Lake"</h1>
    </header>
    <div class="water">
      <Chart/>
      <Controls/>
      <Recorder/>
    </div>
    <aside>
      <Guide/>
      <Readings/>
      <Logbook/>
    </aside>
  </main>
}
