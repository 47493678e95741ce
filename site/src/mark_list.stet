// The list of marks, from which the boat and the sight can be sent to any of them.
import fields
import extra/data_table
import ./game
import ./marks { Mark }
import ./wording

data Entry { index: Int, place: Text }
Entry is fields.Fields

fn entries(listed: [Mark]) -> List<Entry> {
  List.filled_by(listed.size, index => Entry { index, place: wording.place(listed[index]) })
}

pub view MarkList() {
  live columns = [data_table.column("place", "Place", sortable: false)]
  live listed = marks.in_order(game.hunt.marks)
  live rows = entries(@listed)
  live table = data_table.table(@rows, entry => entry.place, @columns)

  <section class="panel mark-list">
    <h2>"Marks"</h2>
    <data_table.Table table={@table} label="Marks" empty="No marks yet." cards={false}>
      view cell(entry, _field) {
        mark = @listed.get(entry.index) else return
        <button
          class="plain row-link"
          aria-label="Go to {entry.place}"
          aria-current={game.mark_in_sight == mark}
          disabled={game.is_lowering}
          on.click={game.go_to(mark)}
        >
          {entry.place}
        </button>
      }
    </data_table.Table>
  </section>
}
