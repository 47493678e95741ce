// The list of marks, from which the boat and the sight can be sent to any of them.
import fields
import extra/data_table
import ./arcs
import ./game
import ./helm
import ./marks { Mark }
import ./moves
import ./playback
import ./survey { Arc }
import ./verdicts
import ./wording

data Entry { index: Int, place: Text, set_aside: Text }
Entry is fields.Fields

fn entries(listed: [Mark], counted: [Arc]) -> List<Entry> {
  List.filled_by(listed.size, index => Entry {
    index,
    place: wording.whereabouts(listed[index]),
    set_aside: survey.ringing_through(counted, listed[index].point()).size.with_noun("arc"),
  })
}

pub view MarkList() {
  live columns = [
    data_table.column("place", "Place", sortable: false),
    data_table.column("set_aside", "Sets aside", sortable: false, numeric: true),
  ]
  live listed = marks.in_order(game.hunt.marks)
  live rows = entries(@listed, arcs.counted)
  live table = data_table.table(@rows, entry => entry.place, @columns)

  <section class="panel mark-list">
    <h2>"Marks"</h2>
    <data_table.Table table={@table} label="Marks" empty="No marks yet." cards={false}>
      view cell(entry, field) {
        if field != "place" {
          "{@table.cell_text(entry, field)}"
          return
        }

        mark = @listed.get(entry.index) else return
        <button
          class="plain row-link"
          aria-label="Go to {entry.place}"
          aria-current={moves.mark_at_sight == mark}
          disabled={playback.is_lowering}
          on.click={helm.go_to(mark)}
        >
          {entry.place}
        </button>
        if verdicts.on_mark(game.hunt, mark) is some(verdict) {
          <strong class={verdict.name}>" {verdict.title}"</strong>
        }
      }
    </data_table.Table>
  </section>
}
