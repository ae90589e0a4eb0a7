// One day's cover in two histories, side by side.
import fields
import extra/data_table
import ../rules/cover { Cover, Name }
import ../rules/term { Day }
import ../rules/year { Year }
import ../words

data Row { id: Text, label: Text, then: Text, now: Text, differs: Bool }
Row is fields.Fields

fn rows_for(then: Year?, now: Year, day: Day, unknown: Str) -> List<Row> {
  var names = Set.of(now.cover_on(day).items.keys())
  if then is some(year) {
    for name, _ in year.cover_on(day).items { names.add(name) }
  }

  current = facts(now, day, names)
  earlier = then.map(year => facts(year, day, names))
  List.filled_by(current.size, i => {
    (label, text) = current[i]
    was = earlier.map(it => it[i].1)
    Row { id: "{i}", label, then: was else unknown, now: text, differs: (was else text) != text }
  })
}

// A label and a value for each line of the table.
fn facts(year: Year, day: Day, item_names: Set<Name>) -> List<(Text, Text)> {
  cover = year.cover_on(day)
  var lines: List<(Text, Text)> = [
    ("Policyholder", cover.holder),
    ("Address", words.address(cover.address)),
    ("Deductible", words.dollars(cover.deductible.dollars)),
  ]

  for name in item_names { lines.push((name, describe_item(cover, name))) }
  rate = cover.yearly_rate()
  lines.push(("Yearly rate", if cover.is_canceled { "Canceled" } else { words.money(rate) }))
  lines.push(("Cost of this day", words.money(year.term.cost_of_day(day, rate))))
  lines
}

fn describe_item(cover: Cover, name: Str) -> Text {
  if cover.is_canceled or cover.items.get(name) is not some(item) { return "Not covered" }
  "{words.dollars(item.value)} ({item.kind.label})"
}

// `then` is none if no document had covered the year yet, and `unknown` is shown in its place.
pub view Comparison(then: Year?, now: Year, day: Day, unknown: Str) {
  live rows = rows_for(then, now, day, unknown)
  live columns = [
    data_table.column("label", "Cover", sortable: false, cell_class: "wrap"),
    data_table.column("then", "As known then", sortable: false, cell_class: "wrap"),
    data_table.column("now", "As known now", sortable: false, cell_class: "wrap"),
  ]

  live table = data_table.table(@rows, row => row.id, @columns, is_paged: false)

  <data_table.Table
    table={@table}
    label="Cover on {words.date(day)}"
    cards={false}
    class="comparison"
  >
    view cell(row, field) {
      match field {
        "then" if row.differs => <del>{row.then}</del>
        "now" if row.differs => <ins>{row.now}</ins>
        else => "{@table.cell_text(row, field)}"
      }
    }
  </data_table.Table>
}
