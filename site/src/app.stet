import ./chart { Chart }
import ./controls { Controls }

view Page() {
  <main class="dark">
    <header>
      <h1>"The Bell Under the Lake"</h1>
    </header>
    <div class="water">
      <Chart/>
      <Controls/>
    </div>
  </main>
}
