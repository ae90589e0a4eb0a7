// The working for a charge or a refund, with a row for each period or for each day.
import extra/data_table
import ../rules/difference { Span }
import ../words
import ./amount { Amount }

fn figure(field: Str, label: Str) -> data_table.Column {
  data_table.column(field, label, sortable: false, numeric: true, has_data: false)
}

pub view PeriodTable(periods: List<Span>) {
  live columns = [
    data_table.column("dates", "Period", has_data: false),
    figure("days", "Days"),
    figure("old_rate", "Old yearly rate"),
    figure("new_rate", "New yearly rate"),
    figure("difference", "Difference"),
  ]

  live table = data_table.table(periods, span => "{span.first}", @columns, is_paged: false)

  <data_table.Table table={@table} label="Premium by period" class="periods" cell={Cell}/>
}

// Only the days whose cost has changed are listed.
pub view DayTable(days: List<Span>) {
  live columns = [
    data_table.column("dates", "Day", has_data: false),
    figure("old_cost", "Old cost"),
    figure("new_cost", "New cost"),
    figure("difference", "Difference"),
  ]

  live rows = days.filter(day => day.difference() != 0)
  live table = data_table.table(@rows, span => "{span.first}", @columns, is_paged: false)

  <data_table.Table
    table={@table}
    label="Premium by day"
    class="days"
    cards={false}
    empty="No day's cost has changed."
    cell={Cell}
  />
  if not @rows.is_empty() {
    <p class="days-total">
      "Over {words.days(@rows.size)}: "
      <Amount cents={@rows.sum(day => day.difference())}/>
    </p>
  }
}

view Cell(span: Span, field: Text) {
  match field {
    "dates" => "{words.dates(span.first, span.last)}"
    "days" => "{span.size()}"
    "old_rate" => "{words.money(span.old_rate)}"
    "new_rate" => "{words.money(span.new_rate)}"
    "old_cost" => "{words.money(span.old_cost)}"
    "new_cost" => "{words.money(span.new_cost)}"
    else => <Amount cents={span.difference()}/>
  }
}
