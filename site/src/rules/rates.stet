// The made-up tariff, which says what a year of cover costs. All money is counted in cents.
import json { Json }

pub const max_value = 2_000_000

// What an item is insured for, in whole dollars.
pub type Value = Int where 1 <= it <= max_value

// The cents that a year costs for each $1,000 of value.
pub type Rate = Int where 0 <= it <= 20_000

pub type Percent = Int where 10 <= it <= 300
pub type Fee = Int where 0 <= it <= 100_000

pub table Kind | label: Str {
  contents     | "Home contents"
  bicycle      | "Bicycle"
  jewelry      | "Jewelry"
  instrument   | "Instrument"
  electronics  | "Electronics"
  art          | "Art"
}

pub table Zone | label: Str {
  country      | "Countryside"
  suburb       | "Suburbs"
  city         | "City center"
  coast        | "Coast"
}

pub table Deductible | dollars: Int {
  low                | 250
  standard           | 500
  high               | 1000
}

// Each array has an entry for each case of its table, in the table's order.
pub data Rates { fee: Fee, kinds: [Rate; 6], zones: [Percent; 4], deductibles: [Percent; 3] }
pub Rates is Json

pub const standard_rates = Rates {
  fee: 3650,
  kinds: [800, 6000, 1800, 1500, 3000, 1000],
  zones: [85, 100, 140, 165],
  deductibles: [115, 100, 88],
}

// One of the figures in a set of rates.
pub type Figure =
  | kind(Kind, Rate)
  | zone(Zone, Percent)
  | deductible(Deductible, Percent)
  | fee(Fee)

spec fn is_in(figure: Figure, rates: Rates) -> Bool {
  match figure {
    :kind(kind, rate) => rates.kinds[Int(kind)] == rate
    :zone(zone, percent) => rates.zones[Int(zone)] == percent
    :deductible(deductible, percent) => rates.deductibles[Int(deductible)] == percent
    :fee(fee) => rates.fee == fee
  }
}

fn Rates.figures(self) -> List<Figure> {
  claim every figure: Figure { result.has(figure) == is_in(figure, self) }

  Kind.all.map(it => Figure.kind(it, @kinds[Int(it)]))
    + Zone.all.map(it => Figure.zone(it, @zones[Int(it)]))
    + Deductible.all.map(it => Figure.deductible(it, @deductibles[Int(it)]))
    + [Figure.fee(@fee)]
}

pub fn Rates.differences_from(self, opening: Rates) -> List<Figure> {
  claim every figure: Figure {
    result.has(figure) == (is_in(figure, self) and not is_in(figure, opening))
  }

  usual = opening.figures()
  @figures().filter(figure => not usual.has(figure))
}

// No difference goes unlisted, even one in a field that's added to Rates later.
pub proof fn different_rates_are_told_apart(one: Rates, other: Rates, opening: Rates) {
  claim (one.differences_from(opening) == other.differences_from(opening)) == (one == other)

  if one.differences_from(opening) != other.differences_from(opening) { return }

  // Of two figures that differ, one differs from the opening one too, so it's in both lists.
  prove every it in Kind.all {
    is_in(:kind(it, one.kinds[Int(it)]), other) or is_in(:kind(it, other.kinds[Int(it)]), one)
  }

  prove every it in Zone.all {
    is_in(:zone(it, one.zones[Int(it)]), other) or is_in(:zone(it, other.zones[Int(it)]), one)
  }

  prove every it in Deductible.all {
    is_in(:deductible(it, one.deductibles[Int(it)]), other)
      or is_in(:deductible(it, other.deductibles[Int(it)]), one)
  }

  prove is_in(:fee(one.fee), other) or is_in(:fee(other.fee), one)
}

// What a year of cover costs for one item, to the nearest cent.
pub fn Rates.price(self, kind: Kind, value: Value, zone: Zone, deductible: Deductible) -> Int {
  spec factors = @zones[Int(zone)] * @deductibles[Int(deductible)]
  claim (result * 10_000_000 - value * @kinds[Int(kind)] * factors).abs() <= 5_000_000
  claim result >= 0

  // The rate is for $1,000, and each of the two factors is a percentage.
  scale = 1000 * 100 * 100
  exact = value * @kinds[Int(kind)] * @zones[Int(zone)] * @deductibles[Int(deductible)]
  (exact + scale / 2) / scale
}

// $2,000 at $60 for each $1,000 is $120, and the city and the low deductible make it 161% of that.
expect standard_rates.price(:bicycle, 2000, :suburb, :standard) == 120_00
expect standard_rates.price(:bicycle, 2000, :city, :low) == 193_20

// These come to 1.5 cents and to 1.32 cents.
expect standard_rates.price(:instrument, 1, :suburb, :standard) == 2
expect standard_rates.price(:instrument, 1, :suburb, :high) == 1
