// What's been typed into the form for the rates, and the rates that it comes to.
import ../rules/rates { Deductible, Fee, Kind, Percent, Rate, Rates, Zone }
import ./typed { Gap }

pub type Usd = Decimal(2)

pub data RateSheet { fee: Usd?, kinds: List<Usd?>, zones: List<Int?>, deductibles: List<Int?> }

pub fn RateSheet.of(rates: Rates) -> RateSheet {
  RateSheet {
    fee: Usd.units(rates.fee),
    kinds: rates.kinds.map(cents => some(Usd.units(cents))),
    zones: rates.zones.map(percent => some(Int(percent))),
    deductibles: rates.deductibles.map(percent => some(Int(percent))),
  }
}

pub fn RateSheet.to_rates(self) -> Rates {
  fee = Fee.of(@fee?.units else -1)
    else fail Gap { message: "The fee has to be from $0 to $1,000." }
  var rates = Rates { fee, kinds: [0; 6], zones: [100; 4], deductibles: [100; 3] }
  for i, kind in Kind.all {
    rates.kinds[i] = Rate.of(@kinds[i]?.units else -1)
      else fail Gap { message: "The rate for “{kind.label}” has to be from $0 to $200." }
  }

  for i, zone in Zone.all { rates.zones[i] = read_percent(@zones[i], "“{zone.label}”") }
  for i, deductible in Deductible.all {
    rates.deductibles[i] =
      read_percent(@deductibles[i], "the ${deductible.dollars.with_commas()} deductible")
  }

  rates
}

fn read_percent(typed: Int?, subject: Str) -> Percent {
  Percent.of(typed else 0) else fail Gap {
    message: "The factor for {subject} has to be a whole percentage from 10 to 300.",
  }
}
