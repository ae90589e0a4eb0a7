// The trail that a document leaves, once it's known what became of each change.
import ./account { Outcome, all_kept, is_about }
import ./history { Change }
import ./replay { Decision }
import ./terms { Terms }
import ./trail { Mark, Place, Ruling, Trail, is_lined_up }

pub fn advance(trail: Trail, outcomes: [Outcome], terms: Terms) -> Trail {
  proved require is_lined_up(outcomes.map(it => it.line), trail, terms)
  proved require every it in outcomes {
    it.decision is not some(decision) or is_about(decision, it.line)
  }

  claim result.present().map(mark => mark.change) == all_kept(outcomes)
  claim every place in result.places { terms.has(place.mark.change.effective) }
  claim result.places.is_sorted_by(place => place.mark.change.effective)
  claim comes_after(result, trail, outcomes)

  var places = List<Place>(), rulings = List<Ruling>(), next_id = trail.next_id + 1
  cause = outcomes.first_where(it => it.line.role is :entered)?.line.mark
  for done, outcome in outcomes {
    invariant next_id > trail.next_id
    invariant places.filter(it => not it.is_displaced).map(it => it.mark.change)
      == all_kept(outcomes[..done])
    invariant every place in places {
      terms.has(place.mark.change.effective) and place.mark.id < next_id
    }

    invariant every place in places {
      every i in done..outcomes.size {
        later = outcomes[i].line.mark
        place.mark.change.effective <= later.change.effective and place.mark.id != later.id
      }
    }

    invariant every j, later in places {
      every i in 0..j {
        places[i].mark.id != later.mark.id
          and places[i].mark.change.effective <= later.mark.change.effective
      }
    }

    invariant places.filter(it => it.mark.id <= trail.next_id)
      == outcomes[..done].filter_map(it => place_after(it))
    invariant are_rulings_on(rulings, outcomes[..done].filter(it => it.decision is not none), cause)
    invariant are_put_in(places, rulings, trail.next_id)

    place = place_after(outcome) else continue
    if outcome.decision is some(decision) {
      ruling = ruling_on(place.mark, decision, cause, next_id)
      next_id += ruling.put_in.size
      added = ruling.put_in.map(mark => Place { mark })
      proof filter_none(added, it => it.mark.id <= trail.next_id)
      proof filter_all(added, it => it.mark.id > trail.next_id)
      prove added.map(it => it.mark) == ruling.put_in
      places.append(added)
      rulings.push(ruling)
    }

    places.push(place)
  }

  Trail.of(places, copy trail.rulings + rulings, next_id)
}

// Whether `next` is `trail` with these outcomes added to it, and nothing forgotten.
pub spec fn comes_after(next: Trail, trail: Trail, outcomes: [Outcome]) -> Bool {
  if next.rulings.size < trail.rulings.size { return false }
  (earlier, added) = (next.rulings[..trail.rulings.size], next.rulings[trail.rulings.size..])
  cause = outcomes.first_where(it => it.line.role is :entered)?.line.mark
  earlier == trail.rulings
    and are_rulings_on(added, outcomes.filter(it => it.decision is not none), cause)
    and next.places.filter(it => it.mark.id <= trail.next_id)
      == outcomes.filter_map(it => place_after(it))
    and are_put_in(next.places, added, trail.next_id)
}

pub spec fn are_rulings_on(rulings: [Ruling], decided: [Outcome], cause: Mark?) -> Bool {
  rulings.size == decided.size and every i, ruling in rulings {
    ruling.cause == cause
      and ruling.about == decided[i].line.mark
      and decided[i].decision is some(decision)
      and records(ruling, decision)
  }
}

pub spec fn records(ruling: Ruling, decision: Decision) -> Bool {
  kept: [Change] = if ruling.is_kept { [decision.change] } else { [] }
  ruling.about.change == decision.change
    and ruling.is_kept == (decision.instead.last() == decision.change)
    and ruling.put_in.map(mark => mark.change) + kept == decision.instead
}

// Whether the places whose ids are over `last_id` are just those that the rulings put in.
spec fn are_put_in(places: [Place], rulings: [Ruling], last_id: Int) -> Bool {
  added = places.filter(place => place.mark.id > last_id)
  added.map(place => place.mark) == rulings.flat_map(ruling => ruling.put_in)
    and every place in added { not place.is_displaced }
}

// A change that's withdrawn or taken out has no place any more.
pub fn place_after(outcome: Outcome) -> Place? {
  (mark, role) = (outcome.line.mark, outcome.line.role)
  if role is (:withdrawn | :taken_out) { return none }
  is_in = if outcome.decision is some(decision) {
    decision.instead.last() == mark.change
  } else {
    role.is_in
  }

  Place { mark, is_displaced: not is_in }
}

fn ruling_on(about: Mark, decision: Decision, cause: Mark?, first_id: Int) -> Ruling {
  proved require decision.change == about.change
  claim result.cause == cause and result.about == about and records(result, decision)
  claim result.put_in.size <= decision.instead.size
  claim every i, mark in result.put_in {
    mark.id == first_id + i and mark.change == decision.instead[i]
  }

  is_kept = decision.instead.last() == about.change
  count = decision.instead.size - if is_kept { 1 } else { 0 }
  put_in = List.filled_by(count, i => Mark { id: first_id + i, change: decision.instead[i] })
  Ruling { cause, about, is_kept, put_in }
}
