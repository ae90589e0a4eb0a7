// One account of a policy's years: the cover that it opened with, and its changes in date order.
import json { Json }
import ./cover { Cover, Edit, Name, equal_covers_cost_the_same, item_names }
import ./names/applying_a_fix { NameFix, is_fixed }
import ./rates { Rates }
import ./term { Day, Term }
import ./terms { Renewal, Terms }
import ./year { Year }

part proofs/history

// `document` is the number of the document that first recorded the change.
pub data Change { effective: Day, what: Edit, document: Size }

pub spec fn is_in_date_order(changes: [Change]) -> Bool {
  every j, later in changes {
    every i in 0..j { changes[i].effective <= later.effective }
  }
}

// How many of the changes have taken effect by `day`. A change counts from the start of its day.
pub fn count_by(changes: [Change], day: Int) -> Size {
  proved require is_in_date_order(changes)
  claim result <= changes.size
  claim every i, change in changes { (i < result) == (change.effective <= day) }

  changes.find_where(change => change.effective > day) else changes.size
}

// `covers[i]` is the cover that the first `i` changes left. A year that begins before the next
// change sets its own rates, which `cover_after` allows for.
pub type History {
  pub readonly terms: Terms,
  pub readonly changes: List<Change>,
  pub readonly covers: List<Cover>,
}
  claim @covers.size == @changes.size + 1
  claim every change in @changes { @terms.has(change.effective) }
  claim is_in_date_order(@changes)
  claim every i, change in @changes {
    since = if i == 0 { @terms.opening.first } else { @changes[i - 1].effective }
    leads_to(@terms.carry(@covers[i], since, change.effective), change.what, @covers[i + 1])
  }

// Every change makes sense where it stands.
spec fn leads_to(met: Cover, what: Edit, left: Cover) -> Bool {
  met.objection_to(what) returns _
    and met.objection_to(what) is none
    and met.after(what) returns _
    and left == met.after(what)
}

pub fn History.new(terms: Terms, opening: Cover) -> History {
  History { terms, changes: [], covers: [opening] }
}

pub fn History.opening(self) -> read Cover { @covers[0] }

// The cover on the last day of the latest year.
pub fn History.closing(self) -> Cover { @cover_after(@changes.size, @terms.latest().last) }

// The cover on `day`, going by just the first `count` changes.
pub fn History.cover_after(self, count: Size, day: Int) -> Cover {
  since = if count == 0 { @terms.opening.first } else { @changes[count - 1].effective }
  @terms.carry(@covers[count], since, day)
}

pub fn History.cover_on(self, day: Int) -> Cover { @cover_after(count_by(@changes, day), day) }

// The cover that a change on `day` would meet, if it came after all the others.
pub fn History.met_on(self, day: Int) -> Cover { @cover_after(@changes.size, day) }

// Adds a change after all the others, or returns false if it doesn't belong there.
pub fn History.push(edit self, change: Change) -> Bool {
  claim result == (old self).accepts(change)
  claim if result { extends(self, old self, [change]) } else { identical(self, old self) }

  if not @accepts(change) { return false }
  @covers.push(@met_on(change.effective).after(change.what))
  @changes.push(change)
  true
}

// Whether `later` is `earlier` with these changes added at its end.
pub spec fn extends(later: History, earlier: History, added: [Change]) -> Bool {
  later.terms == earlier.terms
    and later.changes == earlier.changes + added
    and every i, cover in earlier.covers { identical(later.covers[i], cover) }
}

fn History.accepts(self, change: Change) -> Bool {
  is_in_order = @changes.last() is not some(last) or last.effective <= change.effective
  is_in_order
    and @terms.has(change.effective)
    and @met_on(change.effective).objection_to(change.what) is none
}

// This history with one more year, which starts at these rates.
pub fn History.renewed(self, rates: Rates) -> History {
  claim result.terms.opening == @terms.opening
    and result.terms.renewals == @terms.renewals + [Renewal { term: @terms.next(), rates }]
  claim result.changes == @changes and identical(result.covers, @covers)

  terms = @terms.renewed(Renewal { term: @terms.next(), rates }) else panic("a day was skipped")
  History { terms, changes: @changes, covers: @covers }
}

// The items that are on the policy at any time, in the order that they came.
pub fn History.item_names(self) -> List<Text> { item_names(@covers) }

// Whether the policy has the item, and no item with its right name.
pub fn History.admits(self, fix: NameFix) -> Bool {
  @covers.any(cover => cover.items.has(fix.wrong))
    and @covers.all(cover => not cover.items.has(fix.right))
}

// This history as it would be if the item had always had its right name.
pub fn History.fixed(self, fix: NameFix) -> History {
  proved require @admits(fix)
  claim result.terms == @terms and result.changes == @changes.map(change => fix.in_change(change))

  // Nothing in any day's cover is altered but that name, and no day's cost is.
  claim every day: Int { is_fixed(result.cover_on(day), @cover_on(day), fix) }
  claim every index in 0..@terms.count() { costs_the_same(result, self, index) }
  claim if @premium() returns was {
    if result.premium() returns now { now == was }
  }

  var fixed = History(@terms, fix.in_cover(@opening()))
  for i, change in @changes {
    invariant fixed.terms == @terms and fixed.changes == @changes[..i].map(it => fix.in_change(it))
    invariant every j, cover in fixed.covers { is_fixed(cover, @covers[j], fix) }

    proof a_fixed_change_makes_sense(
      fix,
      @cover_after(i, change.effective),
      change.what,
      @covers[i + 1],
      fixed.met_on(change.effective),
    )

    if not fixed.push(fix.in_change(change)) { panic("a change doesn't fit under the right name") }
  }

  prove every day: Int { count_by(fixed.changes, day) == count_by(@changes, day) }
  prove every day: Int { is_fixed(fixed.cover_on(day), @cover_on(day), fix) }
  prove every day: Int { not @cover_on(day).items.has(fix.right) }
  prove every index in 0..@terms.count() { costs_the_same(fixed, self, index) } by {
    a_fixed_year_costs_the_same(fix, self, fixed, index)
  }

  proof same_days_make_the_same_premium(self, fixed)
  fixed
}

// Each day of this year costs in `later` what it did in `earlier`.
pub spec fn costs_the_same(later: History, earlier: History, index: Size) -> Bool {
  if earlier.year(index).daily_costs() returns was {
    if later.year(index).daily_costs() returns now { now == was }
  }
}

pub fn History.year(self, index: Size) -> Year {
  require index < @terms.count()

  // It has the very changes and cover that the replay gave its days.
  spec days = @terms.at(index)
  claim result.term == days and result.changes == @changes.filter(it => days.has(it.effective))
  claim every day in days.first..=days.last { identical(result.cover_on(day), @cover_on(day)) }
  claim identical(result.closing(), @cover_on(days.last))

  spec start = count_by(@changes, days.first - 1)
  spec end = count_by(@changes, days.last)
  claim result.changes == @changes[start..end]
  claim identical(result.covers[1..], @covers[start + 1..end + 1])

  // A change on its first day follows the renewal, so it isn't in the opening cover.
  claim identical(
    result.opening(),
    if index == 0 {
      @opening()
    } else {
      Cover { ..@cover_on(days.first - 1), rates: @terms.renewals[index - 1].rates }
    },
  )

  term = @terms.at(index)
  (from, to) = (count_by(@changes, term.first - 1), count_by(@changes, term.last))
  covers: List<Cover> = [@cover_after(from, term.first)]

  proof filters_to_a_slice(@changes, from, to, term)
  prove every day in term.first..=term.last { @terms.year_on(day) == index }
  prove every day in term.first..=term.last {
    count_by(@changes[from..to], day) == count_by(@changes, day) - from
  }

  Year.of(term, @changes[from..to], covers + @covers[from + 1..to + 1])
}

// It's none if the policy didn't have that year yet.
pub fn History.find_year(self, index: Size) -> Year? {
  if index < @terms.count() { @year(index) } else { none }
}

// The year that has this day, or else the nearest.
pub fn History.year_on(self, day: Int) -> Year { @year(@terms.year_on(day)) }

pub fn History.premiums(self) -> List<Int> {
  claim result.size == @terms.count()
  claim every index, premium in result { premium == @year(index).premium() and premium >= 0 }

  List.filled_by(@terms.count(), index => @year(index).premium())
}

// What all the years cost together.
pub fn History.premium(self) -> Int {
  // So a policy's refunds can never come to more than its charges.
  claim result >= 0

  @premiums().sum()
}

// Whatever its changes are, each year opens with the cover that the year before closed with, at the
// rates that it was renewed at.
pub proof fn a_year_opens_as_the_last_one_closed(history: History, index: Size) {
  require 1 <= index < history.terms.count()

  spec rates = history.terms.renewals[index - 1].rates
  claim identical(history.year(index).opening(), Cover {
    ..history.year(index - 1).closing(),
    rates,
  })
}

// Once an item has been removed, no history revalues it or removes it again, unless it was added
// back in between.
pub proof fn nothing_is_done_to_a_gone_item(
  history: History,
  name: Name,
  removal: Size,
  later: Size,
) {
  require removal < later < history.changes.size
  require history.changes[removal].what == :remove(name)
  require every i in removal..later {
    not (history.changes[i].what is :add(added, _) and added == name)
  }

  claim not history.covers[later].items.has(name)
  claim history.changes[later].what is not (:revalue(item, _) | :remove(item)) or item != name

  previous = later - 1
  if previous > removal {
    nothing_is_done_to_a_gone_item(history, name, removal, previous)
  }

  change = history.changes[previous]
  prove not history.cover_after(previous, change.effective).after(change.what).items.has(name)
}

// `term` is the first year.
pub data SavedHistory {
  term: Term,
  opening: Cover,
  changes: List<Change>,
  renewals: List<Renewal> = [],
}

pub SavedHistory is Json

// Loading makes the changes again one at a time, so it rejects a history that makes no sense.
pub History is StandIn {
  fn stand_in(self) -> SavedHistory {
    SavedHistory {
      term: @terms.opening,
      opening: @opening(),
      changes: @changes,
      renewals: @terms.renewals,
    }
  }

  fn from_stand_in(take saved: SavedHistory) -> History? {
    claim if result is some(history) { history.stand_in() == saved }

    var terms = Terms(saved.term)
    for renewal in saved.renewals { terms = try terms.renewed(renewal) }

    var history = History(terms, saved.opening)
    for change in saved.changes {
      if not history.push(change) { return none }
    }

    history
  }
}
