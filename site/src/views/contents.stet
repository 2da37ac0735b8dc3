// The book of anthems, from which the player picks a song.
import fields
import extra/data_table
import widgets/dialog
import ../performance
import ../place
import ../rules/anthem { Anthem }
import ../saves

data Entry { anthem: Anthem, par: Int, record: Int? }
Entry is fields.Fields

pub view Contents(on.close) {
  live entries =
    Anthem.all.map(anthem => Entry { anthem, par: anthem.par, record: saves.book.record(anthem) })
  live columns = [
    data_table.column("anthem", "Anthem", sortable: false),
    data_table.column("par", "Par", sortable: false),
    data_table.column("record", "Record", sortable: false),
  ]

  live table = data_table.table(@entries, entry => entry.anthem.name, @columns)

  fn pick(anthem: Anthem?) {
    performance.open(anthem)
    on.close()
  }

  <dialog.Dialog aria-label="The book of anthems" on.close={on.close()}>
    <header>
      <h2 tabindex="-1" autofocus>"Anthems"</h2>
      <button aria-current={place.anthem is none} on.click={pick(none)}>"Free song"</button>
    </header>
    <p>
      "From the opening word, sing the three goals in order. Par is the fewest turns that it can take."
    </p>
    <div class="pages">
      <data_table.Table table={@table} label="Anthems" cards={false}>
        view cell(entry, field) {
          match field {
            "anthem" => <button
              class="plain row-link"
              aria-label="Anthem {entry.anthem.number()}, {entry.anthem.text()}"
              aria-current={place.anthem == entry.anthem}
              on.click={pick(entry.anthem)}
            >
              <small>"{entry.anthem.number()}"</small>
              <span>{entry.anthem.text()}</span>
            </button>
            "par" => "{entry.par}"
            else => if entry.record is some(turns) {
              <b class.at-par={turns == entry.par}>"{turns}"</b>
            } else {
              "–"
            }
          }
        }
      </data_table.Table>
    </div>
    <button class="close" on.click={on.close()}>"Close the book"</button>
  </dialog.Dialog>
}
