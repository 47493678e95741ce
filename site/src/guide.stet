// Says what has just happened, and what to try next.
import ./advice { Advice }
import ./game
import ./moves
import ./playback

const waiting = Advice {
  title: "The line pays out",
  detail: "Down it goes, through the cold and the dark…",
}

pub view Guide() {
  live said = if playback.is_lowering { waiting } else { advice.on_search(game.hunt) }

  <section class="panel" class.raised={game.hunt.outcome() == :raised}>
    <div id="advice" role="status">
      <h2>{@said.title}</h2>
      <p>{@said.detail}</p>
    </div>
    if game.is_over and not game.hunt.discounted.is_empty() {
      <p>{advice.on_discounts(game.hunt)}</p>
    }
    for sentence in advice.on_marks(game.hunt) { <p>{sentence}</p> }
    if game.is_over {
      <button class="primary" on.click={moves.next_lake()}>"Next lake"</button>
    }
  </section>
}
