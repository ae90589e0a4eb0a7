// A policy's documents, with what each one charged or refunded.
import fields
import extra/data_table
import ../parts/amount { Amount }
import ../rules/billing { reaches_of }
import ../rules/policy { Policy }
import ../rules/reach { years_current }
import ../rules/term { Day }
import ../words

// `current_for` names the years that the document is the last for, if there are any.
data Row {
  number: Int,
  issued_on: Day,
  purpose: Text,
  current_for: Text?,
  adjustment: Int,
  premium: Int,
}

Row is fields.Fields

fn rows_for(policy: Policy) -> List<Row> {
  reaches = reaches_of(policy.documents)
  List.filled_by(policy.documents.size, i => {
    (document, current) = (policy.documents[i], years_current(reaches, i + 1))
    Row {
      number: i + 1,
      issued_on: document.issued_on,
      purpose: words.purpose(document),
      current_for: if current.is_empty() { none } else { words.years(current) },
      adjustment: document.adjustment,
      premium: document.premium,
    }
  })
}

pub view Ledger(number: Int, policy: Policy) {
  live is_renewed = policy.terms().is_renewed()
  live columns = [
    data_table.column("purpose", "Document", sortable: false, cell_class: "wrap"),
    data_table.column("issued_on", "Issued", has_data: false),
    data_table.column("standing", "Standing", has_data: false),
    data_table.column("adjustment", "Charge or refund", sortable: false),
    data_table.column(
      "premium",
      if @is_renewed { "All years then" } else { "Premium then" },
      sortable: false,
    ),
  ]

  live rows = rows_for(policy)
  live table = data_table.table(@rows, row => "{row.number}", @columns, is_paged: false)

  <section class="panel ledger">
    <h2>"Documents"</h2>
    <data_table.Table table={@table} label="Documents">
      view cell(row, field) {
        match field {
          "purpose" => <a class="row-link" href="/policies/{number}/documents/{row.number}">
            "{row.number}. {row.purpose}"
          </a>
          "issued_on" => "{words.date(row.issued_on)}"
          "standing" if row.current_for is some(years) => <span class="badge success">
            if @is_renewed { "Current for {years}" } else { "Current" }
          </span>
          "standing" => <span class="badge">"Superseded"</span>
          "adjustment" => <Amount cents={row.adjustment}/>
          else => "{words.money(row.premium)}"
        }
      }
    </data_table.Table>
  </section>
}
