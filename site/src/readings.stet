// What's left to spend, what the sight is over, and what can be done there.
import icons { Icon }
import ./arcs
import ./game
import ./moves
import ./study
import ./survey

pub view Readings() {
  live agreeing = survey.agreement(arcs.at_sight)

  <div class="panel">
    <dl>
      <div><dt>"Pings left"</dt><dd id="pings-left">{game.hunt.pings_left()}</dd></div>
      <div><dt>"Hooks left"</dt><dd id="hooks-left">{game.hunt.hooks_left()}</dd></div>
      <div class.convincing={@agreeing.charted >= survey.convincing}>
        <dt>"Gold at the sight"</dt>
        <dd id="agreeing">
          {@agreeing.charted.with_noun("ping")}
          if @agreeing.set_aside > 0 { <small>", {@agreeing.set_aside} set aside"</small> }
        </dd>
      </div>
    </dl>
    <div class="buttons">
      <button disabled={not moves.can_toggle_mark} on.click={moves.toggle_mark()}>
        <Icon name={icons.diamond}/>
        if moves.mark_at_sight is none { "Mark vane" } else { "Remove mark" }
      </button>
      <button disabled={arcs.at_sight.is_empty()} on.click={study.pick_gold_at_sight()}>
        <Icon name={icons.activity}/>"Study gold here"
      </button>
    </div>
  </div>
}
