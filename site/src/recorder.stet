// The trace of one ping, on which an echo can be picked out and discounted.
import icons { Icon }
import ./arcs
import ./echoes { Blip, distance_per_millisecond, longest_range }
import ./game
import ./moves
import ./scene { Material }
import ./search { EchoId }
import ./study
import ./voices
import ./wording

const longest_delay = 2 * longest_range / distance_per_millisecond

pub view Recorder() {
  <section class="panel" aria-label="Trace">
    <div class="heading">
      if study.ping is some(ping) {
        <h2>"Ping {study.ping_index + 1}, from {ping.position} m"</h2>
        <Picker/>
      } else {
        <h2>"Trace"</h2>
        <p>"Each echo of a ping will leave a blip here."</p>
      }
    </div>
    <div class="lanes">
      for voice in Material.all.reversed() { <Lane voice={voice}/> }
      <div class="axis" aria-hidden="true">
        for delay in 10..longest_delay by 10 {
          <span style.left="{F64(100 * delay) / F64(longest_delay)}%">"{delay} ms"</span>
        }
      </div>
    </div>
  </section>
}

view Picker() {
  live is_discounted = study.picked_id is some(id) and game.hunt.discounted.has(id)

  <p id="picked" aria-live="polite">
    if study.picked_echo is some(echo) {
      "{wording.blip(echo.blip)}"
      if game.is_over { " {wording.route(echo.route)}" }
    } else if game.is_over {
      "Pick a blip to see the path that it really took."
    } else {
      "Pick a blip. Low, wide ones bounced twice: double-click to discount."
    }
  </p>
  <div class="buttons">
    <button class="small icon" aria-label="Earlier echo" on.click={study.step_echo(-1)}>
      <Icon name={icons.chevron_left}/>
    </button>
    <button class="small icon" aria-label="Later echo" on.click={study.step_echo(1)}>
      <Icon name={icons.chevron_right}/>
    </button>
    <button
      class="small discount"
      disabled={study.picked_echo is none or game.is_over}
      on.click={moves.toggle_discount()}
    >
      if @is_discounted { "Restore" } else { "Discount" }
    </button>
  </div>
}

// Clicking a lane is a shortcut. The picker's buttons do the same from the keyboard.
view Lane(voice: Material) {
  <label class="voice-{voice.name}">
    <input
      type="checkbox"
      aria-label="Show {voice.name} arcs"
      checked={not arcs.hidden_voices.has(voice)}
      on.change={arcs.show_voice(voice, checked)}
    />
    {voices.title(voice)}
  </label>
  <svg
    class="lane voice-{voice.name}"
    viewBox="0 0 {longest_range} 100"
    preserveAspectRatio="none"
    role="presentation"
    on.dblclick={moves.toggle_discount()}
    on.click={study.pick_at(
      voice,
      (event.x / event.width * F64(longest_range)).to_int_clamped(),
      (100.0 - event.y / event.height * 100.0).to_int_clamped(),
    )}
  >
    if study.ping is some(ping) {
      for i, echo in ping.echoes key i {
        if echo.blip.voice != voice { continue }
        id = EchoId { ping: study.ping_index, echo: i }
        <path
          d={outline(echo.blip)}
          class.picked={study.picked_id == id}
          class.discounted={game.hunt.discounted.has(id)}
          class.set-aside={arcs.set_aside_ids.has(id)}
        />
      }
    }
  </svg>
}

// A hump at the blip's range, as tall as it's loud and as wide as it's blurred.
fn outline(blip: Blip) -> Text {
  height = blip.height()
  (near, far) = (blip.blur, 2 * blip.blur)
  "M{blip.range} 100 m{-far} 0 c{near} 0 {near} {-height} {far} {-height} s{near} {height} {far} {height}"
}
