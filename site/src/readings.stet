// What's left to spend, what the sight is over, and what can be done there.
import icons { Icon }
import ./game
import ./survey

pub view Readings() {
  live agreeing = survey.agreement(game.arcs_in_sight)

  <div class="panel">
    <dl>
      <div><dt>"Pings left"</dt><dd id="pings-left">{game.hunt.pings_left()}</dd></div>
      <div><dt>"Hooks left"</dt><dd id="hooks-left">{game.hunt.hooks_left()}</dd></div>
      <div class.convincing={@agreeing.charted >= survey.convincing}>
        <dt>"Gold at the sight"</dt>
        <dd id="agreeing">
          {@agreeing.charted.with_noun("ping")}
          if @agreeing.set_aside > 0 { <small>", {@agreeing.set_aside} set aside"</small> }
        </dd>
      </div>
    </dl>
    <div class="buttons">
      <button disabled={not game.can_toggle_mark} on.click={game.toggle_mark()}>
        <Icon name={icons.diamond}/>
        if game.mark_in_sight is none { "Mark vane" } else { "Remove mark" }
      </button>
      <button disabled={game.arcs_in_sight.is_empty()} on.click={game.study_gold()}>
        <Icon name={icons.activity}/>"Study gold here"
      </button>
    </div>
  </div>
}
