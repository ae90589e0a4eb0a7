part of history

proof fn filters_to_a_slice(changes: [Change], from: Size, to: Size, term: Term) {
  require from <= to <= changes.size
  require every i, change in changes { term.has(change.effective) == (from <= i < to) }
  claim changes.filter(it => term.has(it.effective)) == changes[from..to]

  if changes.size == 0 { return }
  last = changes.size - 1
  filters_to_a_slice(changes[..last], min(from, last), min(to, last), term)
}

proof fn a_fixed_change_makes_sense(
  fix: NameFix,
  met: Cover,
  what: Edit,
  left: Cover,
  fixed_met: Cover,
) {
  require leads_to(met, what, left) and is_fixed(fixed_met, met, fix)
  require not met.items.has(fix.right) and not left.items.has(fix.right)
  claim fixed_met.objection_to(fix.in_edit(what)) is none
  claim is_fixed(fixed_met.after(fix.in_edit(what)), left, fix)

  prove what.item() != fix.right
  prove every name: Name { left.items.get(name) == met.after(what).items.get(name) }
}

proof fn a_fixed_cover_costs_the_same(fix: NameFix, was: Cover, now: Cover) {
  require is_fixed(now, was, fix) and not was.items.has(fix.right)
  claim now.yearly_rate() == was.yearly_rate()

  equal_covers_cost_the_same(now, fix.in_cover(was))
}

proof fn a_fixed_year_costs_the_same(fix: NameFix, earlier: History, later: History, index: Size) {
  require later.terms == earlier.terms and index < earlier.terms.count()
  require every day: Int {
    is_fixed(later.cover_on(day), earlier.cover_on(day), fix)
      and not earlier.cover_on(day).items.has(fix.right)
  }

  claim costs_the_same(later, earlier, index)

  if earlier.year(index) returns was {
    if later.year(index) returns now {
      prove now.term == was.term
      prove every day in was.term.first..=was.term.last {
        now.cover_on(day).yearly_rate() == was.cover_on(day).yearly_rate()
      } by {
        a_fixed_cover_costs_the_same(fix, earlier.cover_on(day), later.cover_on(day))
      }
    }
  }
}

proof fn same_days_make_the_same_premium(earlier: History, later: History) {
  require later.terms == earlier.terms
  require every index in 0..earlier.terms.count() { costs_the_same(later, earlier, index) }
  claim if earlier.premium() returns was {
    if later.premium() returns now { now == was }
  }

  if earlier.premiums() returns was {
    if later.premiums() returns now {
      prove every index in 0..was.size { now[index] == was[index] } by {
        prove costs_the_same(later, earlier, index)
      }

      prove now == was
    }
  }
}
