// The log, which has a row for each ping in the order that they were sent.
import fields
import extra/data_table
import ./game
import ./search { Search }
import ./study

data Entry { number: Int, position: Int, echoes: Int, ringing: Int, discounted: Int }
Entry is fields.Fields

fn entries(hunt: Search) -> List<Entry> {
  List.filled_by(hunt.log.size, i => Entry {
    number: i + 1,
    position: hunt.log[i].position,
    echoes: hunt.log[i].echoes.size,
    ringing: hunt.log[i].echoes.count(echo => echo.blip.voice == :metal),
    discounted: hunt.discounted.count(id => id.ping == i),
  })
}

// No column can be sorted, since the log's order is one of the rules.
fn column(field: Str, label: Str) -> data_table.Column {
  data_table.column(field, label, sortable: false, numeric: field != "number")
}

pub view Logbook() {
  live columns = [
    column("number", "Ping"),
    column("position", "From"),
    column("echoes", "Echoes"),
    column("ringing", "Metal"),
    column("discounted", "Discounted"),
  ]
  live rows = entries(game.hunt)
  live table = data_table.table(@rows, entry => "{entry.number}", @columns)

  <section class="panel logbook">
    <h2>"Log"</h2>
    <data_table.Table table={@table} label="Log" empty="No pings yet." cards={false}>
      view cell(entry, field) {
        match field {
          "number" => <button
            class="plain row-link"
            aria-label="Study ping {entry.number}"
            aria-current={study.ping_index == entry.number - 1}
            on.click={study.show_ping(entry.number - 1)}
          >
            {entry.number}
          </button>
          "position" => "{entry.position} m"
          else => "{@table.cell_text(entry, field)}"
        }
      }
    </data_table.Table>
  </section>
}
