// The rules of the game, in a dialog.
import icons { Icon }
import widgets/dialog
import widgets/shortcuts
import ./keys

var is_open = false

pub fn open() { @is_open = true }

pub view Help() {
  <button class="ghost small" on.click={open()}><Icon name={icons.book_open}/>"How to play"</button>
  if @is_open {
    <dialog.Dialog class="help" aria-label="How to find a bell" on.close={@is_open = false}>
      <h2 tabindex="-1" autofocus>"How to find a bell"</h2>
      <ol>
        <li>
          <strong>"Row and ping. "</strong>
          "An echo's delay says how far away something is, but not which way, so it's drawn as an arc."
        </li>
        <li>
          <strong>"See where arcs agree. "</strong>
          "The chart sketches green slopes and blue roofs where enough arcs cross. It can miss a roof, or "
          "lose one. Metal rings, and its gold arcs are left to you. Click in the water, and the sight "
          "counts the pings that ring there."
        </li>
        <li>
          <strong>"Discount the ghosts. "</strong>
          "An echo that bounced twice comes back late, and draws an arc where nothing may be. Its blip "
          "on the trace is low and wide. Pick it, and press Discount. Study gold here picks the blip of "
          "each gold arc at the sight in turn."
        </li>
        <li>
          <strong>"Mark the weathervanes. "</strong>
          "They ring too, but they stand on roofs. Put the sight on one and press Mark vane, and its arcs "
          "are set aside: they leave the chart, and their blips turn pink. They show in grey at the sight, "
          "since one may be the bell's. You have a mark for each vane, and can remove it again."
        </li>
        <li>
          <strong>"Lower the hook. "</strong>
          "It sinks straight down from the boat, and catches the bell from within a meter. The bell "
          "lies in the open, on the mud. You have three tries."
        </li>
        <li>
          <strong>"Listen to a near miss. "</strong>
          "As a hook lands, the bell echoes the knock from up to 10 m away, unless something solid is in "
          "between. The bell's top is then somewhere on the gold circle around the hook's cross."
        </li>
      </ol>
      <shortcuts.Sheet class="wide-only" commands={keys.commands}/>
      <button class="primary" on.click={@is_open = false}>"Back to the boat"</button>
    </dialog.Dialog>
  }
}
