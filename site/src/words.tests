import messages
import ./rules/cover { Item, Name }
import ./rules/rates { Percent, Value }

with Intl = messages.English {}

// Every set of rates that has `figure` in place of just one of the fourteen in `rates`.
fn with_one_altered(rates: Rates, figure: Percent) -> List<Rates> {
  List.filled_by(14, i => {
    var altered = rates
    match i {
      0..=5 => altered.kinds[i] = figure
      6..=9 => altered.zones[i - 6] = figure
      10..=12 => altered.deductibles[i - 10] = figure
      else => altered.fee = figure
    }

    altered
  })
}

fn expect_told_apart(edits: [Edit], opening: Rates) {
  texts =
    edits.map(what => describe(what, Voice { wording: current_wording, opening_rates: opening }))
  for i, what in edits {
    for j in 0..i { expect (texts[i] == texts[j]) == (what == edits[j]) }
  }
}

test "switches to different rates never read the same" (
  opening: Rates,
  other: Rates,
  figure: Percent,
) {
  near = if figure > 10 { figure - 1 } else { figure + 1 }
  all = [opening, other].flat_map(
    it => [it] + with_one_altered(it, figure) + with_one_altered(it, near)
  )
  expect_told_apart(all.map(rates => Edit.rerate(rates)), opening)
}

test "items of different kinds never read the same, even if a name has a kind in it" (
  name: Name,
  value: Value,
  opening: Rates,
) {
  names: List<Text> = [name, "Ring"] + Kind.all.map(kind => "Ring ({kind.label})")
  edits = names.flat_map(it => Kind.all.map(kind => Edit.add(it, Item { kind, value })))
  expect_told_apart(edits, opening)
}
