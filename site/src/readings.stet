// What's left to spend, and what the sight is over.
import ./game
import ./survey

pub view Readings() {
  live agreeing = survey.ping_count(game.arcs_in_sight)

  <dl class="panel">
    <div><dt>"Pings left"</dt><dd id="pings-left">{game.hunt.pings_left()}</dd></div>
    <div><dt>"Hooks left"</dt><dd id="hooks-left">{game.hunt.hooks_left()}</dd></div>
    <div class.convincing={@agreeing >= survey.convincing}>
      <dt>"Gold at the sight"</dt>
      <dd id="agreeing">{@agreeing.with_noun("ping")}</dd>
    </div>
  </dl>
}
