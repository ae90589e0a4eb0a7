// Generated visits, in each of which an administrator makes one request and answers its questions.
import random
import ../clerk { try_to_amend }
import ../cover { Address, Edit, Item }
import ../history { Change }
import ../policy { Policy }
import ../rates { Deductible, Kind, Rates, Zone, standard_rates }
import ../request { Request }
import ../term { Day, Term }

// There are few days, items and values, so that changes often collide.
pub type Pick = Int where 0 <= it <= 2
pub type Slot = Int where 0 <= it <= 4

pub type Happening =
  | move(Zone)
  | add(Pick, Pick, Kind)
  | revalue(Pick, Pick)
  | remove(Pick)
  | deductible(Deductible)
  | rename(Pick)
  | rerate(Pick)
  | cancel
  | reinstate

// The questions that a visit raises get its answers in turn.
pub data Visit {
  day: Slot,
  year: Slot = 0,
  happening: Happening?,
  withdrawn: Size?,
  answers: [Pick; 3],
}

pub fn days_of(term: Term) -> [Day; 5] {
  [term.first, term.first + 59, term.first + 60, term.first + 200, term.last]
}

const holders: List<Text> = ["Ana", "Ana Ruiz", "ana"]
pub const names: List<Text> = ["Bike", "Cello", "Tandem"]
const values = [2000, 777, 2_000_000]

// No two of the second tariff's entries are the same, and the third has the extremes.
pub const tariffs = [
  standard_rates,
  Rates {
    fee: 1999,
    kinds: [701, 5303, 1907, 1409, 3301, 997],
    zones: [79, 103, 151, 173],
    deductibles: [121, 97, 83],
  },
  Rates {
    fee: 0,
    kinds: [20_000, 1, 0, 20_000, 0, 1],
    zones: [300, 10, 300, 10],
    deductibles: [300, 300, 10],
  },
]

fn edit_for(happening: Happening) -> Edit {
  match happening {
    :move(zone) => :move(Address { street: "1 Elm Road", zone })
    :add(name, value, kind) => :add(names[name], Item { kind, value: values[value] })
    :revalue(name, value) => :revalue(names[name], values[value])
    :remove(name) => :remove(names[name])
    :deductible(deductible) => :set_deductible(deductible)
    :rename(holder) => :rename(holders[holder])
    :rerate(tariff) => :rerate(tariffs[tariff])
    :cancel => :cancel
    :reinstate => :reinstate
  }
}

// It's none if the visit asks for nothing, as when there's no change to withdraw.
pub fn Visit.request_for(self, policy: Policy) -> Request? {
  count = policy.latest().history.changes.size
  effective = days_of(policy.terms().at(@year % policy.terms().count()))[@day]
  document = policy.documents.size + 1
  request = Request {
    entered: @happening.map(it => Change { effective, what: edit_for(it), document }),
    withdrawn: if @withdrawn is some(at) and count > 0 { Size(at % count) } else { none },
  }

  if request.is_valid_for(policy.latest().history) { request } else { none }
}

pub fn Visit.picks(self) -> List<Int> { @answers.map(it => Int(it)) }

// Returns false if nothing was issued.
pub fn carry_out(edit policy: Policy, visit: Visit) -> Bool {
  visit.request_for(policy) is some(request) and try_to_amend(edit policy, request, visit.picks())
}

// A long run on three days and two bicycles, so that decisions pile up on one another.
pub fn crowded_run(seed: u64, length: Size) -> List<Visit> {
  var rng = random.new(seed)
  List.filled_by(length, _ => {
    (item, value) = (2 * rng.below(2), rng.below(2))
    happenings: List<Happening> = [
      :add(item, value, :bicycle), :revalue(item, value), :revalue(item, value), :remove(item),
      :deductible(Deductible.all[value]), :cancel, :reinstate,
    ]

    sort = rng.below(8)
    Visit {
      day: rng.below(3),
      happening: if sort > 0 { happenings[rng.below(happenings.size)] } else { none },
      withdrawn: if sort <= 1 { Size(rng.below(1000)) } else { none },
      answers: [rng.below(3), rng.below(3), rng.below(3)],
    }
  })
}

// A run with every sort of change, in which the cover is seldom canceled.
pub fn varied_run(seed: u64, length: Size) -> List<Visit> {
  var rng = random.new(seed)
  crowded_run(seed, length).map(visit => {
    (first, second) = (rng.below(3), rng.below(3))
    happenings: List<Happening> = [
      :move(Zone.all[rng.below(4)]),
      :add(first, second, Kind.all[rng.below(6)]),
      :revalue(first, second),
      :deductible(Deductible.all[first]),
      :rename(first),
      :rerate(first),
    ]

    happening = if rng.below(4) > 0 {
      happenings[rng.below(happenings.size)]
    } else {
      visit.happening
    }

    Visit { ..visit, day: rng.below(5), happening }
  })
}

// A crowded run of moves and new names, among cancellations and reinstatements.
pub fn run_with_moves(seed: u64, length: Size) -> List<Visit> {
  crowded_run(seed, length).map(visit => {
    happening = visit.happening.map(it => match it {
      :add(_, value, _) | :revalue(_, value) => Happening.move(Zone.all[value])
      :remove(name) => Happening.rename(name)
      other => other
    })

    Visit { ..visit, happening }
  })
}

// A crowded run that begins with two pairs of changes that are alike. The bike is revalued four
// times on one day, and its sale then hands all four revaluations to the tandem.
pub fn run_with_twins(seed: u64, length: Size) -> List<Visit> {
  plain = Visit { day: 2, happening: none, withdrawn: none, answers: [2, 2, 2] }
  var visits: List<Visit> = [Visit { ..plain, day: 0, happening: :add(2, 0, :bicycle) }]
  for i in 1..=4 {
    visits.push(Visit { ..plain, happening: :revalue(0, i % 2) })
  }

  visits + [Visit { ..plain, day: 1, happening: :remove(0) }] + crowded_run(seed, length)
}
