// The ledger as a table, with a row for every bottle that has been launched.
import fields
import extra/data_table
import ./play
import ./rules/ledger { Entry }
import ./rules/names { Names }
import ./words

data Row { number: Int, sender: Text, fate: Text }
pub Row is fields.Fields

fn newest_first(entries: [Entry], names: Names) -> List<Row> {
  claim result.size == entries.size
  claim every i, row in result { row.number == entries.size - i }

  var rows = List<Row>()
  for i, entry in reverse entries {
    rows.push(Row {
      number: i + 1,
      sender: names.shown(entry.from),
      fate: words.status(entry.fate, names),
    })
  }

  rows
}

pub view BottleList() {
  // Fate also takes all the room that's left. Together they fit a phone, with two scroll bars.
  live columns = [
    data_table.column("number", "No.", width: 56, numeric: true),
    data_table.column("sender", "From", width: 112),
    data_table.column("fate", "Fate", width: 100),
  ]
  live rows = newest_first(play.ledger.entries, play.names)
  live table = data_table.table(@rows, row => "{row.number}", @columns, is_paged: false)

  <div class="bottles">
    <data_table.Search table={@table} label="Search the bottles"/>
    <data_table.Table
      table={@table}
      label="Every bottle"
      empty="No bottle has been launched yet."
      cards={false}
      class="ledger"
    />
  </div>
}
