// The table of all the policies.
import fields
import icons { Icon }
import time
import extra/data_table
import ../calendar
import ../desk
import ../parts/standing { Standing, StandingBadge, standing_of }
import ../rules/policy { Policy }
import ../rules/register { first_policy_number }
import ../rules/renewing { is_renewal_due }
import ../rules/term { Day }
import ../words

data Row {
  number: Int,
  holder: Text,
  street: Text,
  starts: time.Date,
  ends: time.Date,
  standing: Standing,
  is_due: Bool,
  documents: Int,
  premium: Int,
}

Row is fields.Fields

// The dates and the premium are those of today's year, or the nearest.
fn row_for(number: Int, policy: Policy, today: Day) -> Row {
  history = policy.latest().history
  year = history.year_on(today)
  cover = year.cover_on(year.term.nearest(today))
  Row {
    number,
    holder: cover.holder,
    street: cover.address.street,
    starts: time.Date.from_day_number(year.term.first),
    ends: time.Date.from_day_number(year.term.last),
    standing: standing_of(history, today),
    is_due: is_renewal_due(history, today),
    documents: policy.documents.size,
    premium: if history.terms.is_renewed() { year.premium() } else { policy.latest().premium },
  }
}

pub view PolicyList() {
  live policies = desk.register.policies
  live rows = List.filled_by(
    @policies.size,
    i => row_for(first_policy_number + i, @policies[i], calendar.today),
  )
  live columns = [
    data_table.column("holder", "Policyholder", also_shows: ["number"]),
    data_table.column("street", "Address"),
    data_table.column("starts", "Year", also_shows: ["ends"]),
    data_table.column("standing", "Today", searchable: false),
    data_table.column("documents", "Documents", searchable: false),
    data_table.column("premium", "Premium", searchable: false),
  ]

  live table = data_table.table(@rows, row => "{row.number}", @columns)

  <section class="panel policies">
    <header>
      <h2>"Policies"</h2>
      <div class="search"><data_table.Search table={@table} label="Search policies"/></div>
      <a class="button" href="/new"><Icon name={icons.plus}/>"Open a policy"</a>
    </header>
    <data_table.Table table={@table} label="Policies" empty="There are no policies yet.">
      view cell(row, field) {
        match field {
          "holder" => {
            <a class="row-link" href="/policies/{row.number}">{row.holder}</a>
            <small class="muted">" No. {row.number}"</small>
          }
          "starts" => <span class="pair">
            <span>"{words.date(row.starts.day_number())} –"</span>
            " "
            <span>{words.date(row.ends.day_number())}</span>
          </span>
          "standing" => <span class="pair">
            <StandingBadge standing={row.standing}/>
            if row.is_due { " " <span class="badge warning">"Renewal due"</span> }
          </span>
          "premium" => "{words.money(row.premium)}"
          else => "{@table.cell_text(row, field)}"
        }
      }
    </data_table.Table>
    if @table.page_count > 1 { <data_table.Footer table={@table}/> }
  </section>
}
