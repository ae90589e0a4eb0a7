part of withdrawal_puts_all_back

// `outcomes` are those of a document that only entered `entered`, and `next` is the trail it left.
spec fn is_an_entry(entered: Mark, outcomes: [Outcome], trail: Trail, next: Trail) -> Bool {
  lines = outcomes.map(it => it.line)
  entered.id == trail.next_id
    and comes_after(next, trail, outcomes)
    and have_own_ids(lines, trail.next_id)
    and lines.has(Line { mark: entered, role: :entered })
    and every it in outcomes {
      (it.line.role is (:stays | :stays_out) or it.line == Line { mark: entered, role: :entered })
        and (it.decision is not some(decision) or is_about(decision, it.line))
    }
}

proof fn decisions_are_about_their_lines(outcomes: [Outcome], document: Document, before: History) {
  require is_account(outcomes, document, before)
  claim every it in outcomes {
    it.decision is not some(decision) or is_about(decision, it.line)
  }
}

proof fn were_in_is_present(lines: [Line]) {
  claim were_in(lines).map(line => line.mark)
    == lines
      .map(line => line.place())
      .filter(place => not place.is_displaced)
      .map(place => place.mark)

  if lines.size > 0 { were_in_is_present(lines[..lines.size - 1]) }
}

proof fn an_entry_is_lined_up(entered: Mark, history: History, trail: Trail, lines: [Line]) {
  require is_lined_up(lines, trail, history.terms) and entered.id == trail.next_id
  require in_role(lines, :entered) == [entered.change] and in_role(lines, :withdrawn) == []
  require every line in lines { line.role is not (:brought_back | :taken_out) }
  claim lines.has(Line { mark: entered, role: :entered })
  claim every line in lines {
    line.role is (:stays | :stays_out) or line == Line { mark: entered, role: :entered }
  }
}

proof fn the_entered_change_is_present(
  entered: Mark,
  outcomes: [Outcome],
  trail: Trail,
  next: Trail,
) {
  require is_an_entry(entered, outcomes, trail, next)
  claim next.present().has(entered)

  the_places_that_are_left(entered, outcomes, trail, next)
  prove any it in outcomes { it.line == Line { mark: entered, role: :entered } }
}

proof fn a_withdrawal_is_lined_up(
  withdrawn: Mark,
  history: History,
  trail: Trail,
  position: Size,
  lines: [Line],
) {
  require is_lined_up(lines, trail, history.terms) and in_role(lines, :entered) == []
  require trail.present().get(position) == withdrawn
  require every at, line in were_in(lines) { (line.role is :withdrawn) == (position == at) }
  claim lines.map(line => line.place()) == trail.places
  claim every line in lines {
    line.role is not :entered and (line.role is :withdrawn) == (line.mark == withdrawn)
  }

  filter_all(lines, line => line.role is not :entered)
  were_in_is_present(lines)
  prove were_in(lines).map(line => line.mark) == trail.present()
}

proof fn the_places_that_are_left(entered: Mark, outcomes: [Outcome], trail: Trail, next: Trail) {
  require is_an_entry(entered, outcomes, trail, next)

  spec earlier = next.places.filter(it => it.mark.id <= trail.next_id)
  claim earlier.size == outcomes.size
    and every i, outcome in outcomes { place_after(outcome) == earlier[i] }

  all_have_places(outcomes)
}

proof fn all_have_places(outcomes: [Outcome]) {
  require every it in outcomes { it.line.role is not (:withdrawn | :taken_out) }

  spec places = outcomes.filter_map(it => place_after(it))
  claim places.size == outcomes.size
    and every i, outcome in outcomes { place_after(outcome) == places[i] }

  if outcomes.size > 0 { all_have_places(outcomes[..outcomes.size - 1]) }
}

proof fn just_its_decisions_are_undone(
  entered: Mark,
  outcomes: [Outcome],
  trail: Trail,
  next: Trail,
  position: Size,
) {
  require is_an_entry(entered, outcomes, trail, next) and next.present().get(position) == entered
  claim every i, ruling in next.rulings {
    is_undone(ruling, next, position) == (i >= trail.rulings.size)
  }

  the_places_that_are_left(entered, outcomes, trail, next)
  spec added = next.rulings[trail.rulings.size..]
  prove every place in next.places { place.is_displaced or next.present().has(place.mark) }
  prove every mark in added.flat_map(ruling => ruling.put_in) { next.present().has(mark) }
  prove every ruling in added {
    every mark in ruling.put_in { next.present().has(mark) }
  }

  prove every outcome in outcomes {
    place_after(outcome) is some(place) and next.places.has(place)
  }

  prove every ruling in added {
    not ruling.is_kept or next.places.has(Place { mark: ruling.about })
  }
}

// A line is replayed at the withdrawal just if its change was in the history to begin with.
proof fn a_line_goes_back(
  entered: Mark,
  outcomes: [Outcome],
  trail: Trail,
  next: Trail,
  position: Size,
  line: Line,
) {
  require is_an_entry(entered, outcomes, trail, next) and next.present().get(position) == entered
  require next.places.has(line.place()) and obeys_the_undoing(line, next, position)
  require line.role is not :entered and (line.role is :withdrawn) == (line.mark == entered)
  claim line.role.is_in == outcomes.map(it => it.line).has(Line { mark: line.mark, role: :stays })

  the_places_that_are_left(entered, outcomes, trail, next)
  just_its_decisions_are_undone(entered, outcomes, trail, next, position)
  spec added = next.rulings[trail.rulings.size..]
  spec decided = outcomes.filter(it => it.decision is not none)

  prove every mark in added.flat_map(ruling => ruling.put_in) { mark.id > trail.next_id }
  if line.mark.id > trail.next_id {
    prove next.places.filter(place => place.mark.id > trail.next_id).has(line.place())
    prove added.flat_map(ruling => ruling.put_in).has(line.mark)
    return
  }

  prove every ruling in added { not ruling.put_in.has(line.mark) }
  if outcomes.first_where(it => place_after(it) == line.place()) is some(outcome) {
    if outcome.decision is none {
      prove every other in decided { other.line.mark != line.mark }
    } else {
      prove any ruling in added { ruling.about == line.mark }
    }
  }
}

proof fn replayed_by_mark(lines: [Line], stayed: [Line]) {
  require every line in lines {
    line.role.is_in == stayed.has(Line { mark: line.mark, role: :stays })
  }

  claim to_replay(lines) == changes_that_stayed(lines.map(line => line.place()), stayed)

  if lines.size > 0 { replayed_by_mark(lines[..lines.size - 1], stayed) }
}

spec fn changes_that_stayed(places: [Place], stayed: [Line]) -> [Change] {
  places.filter(it => stayed.has(Line { mark: it.mark, role: :stays })).map(it => it.mark.change)
}

proof fn new_places_did_not_stay(places: [Place], stayed: [Line], last_id: Int) {
  require every line in stayed { line.mark.id <= last_id }
  claim changes_that_stayed(places, stayed)
    == changes_that_stayed(places.filter(it => it.mark.id <= last_id), stayed)

  if places.size > 0 {
    new_places_did_not_stay(places[..places.size - 1], stayed, last_id)
  }
}

proof fn stayed_is_what_was_in(places: [Place], lines: [Line], stayed: [Line]) {
  require places.size == lines.size and every i, line in lines {
    places[i].mark == line.mark
      and line.role.was_in == stayed.has(Line { mark: line.mark, role: :stays })
  }

  claim changes_that_stayed(places, stayed) == were_in(lines).map(line => line.mark.change)

  if places.size > 0 {
    stayed_is_what_was_in(places[..places.size - 1], lines[..lines.size - 1], stayed)
  }
}

proof fn the_old_changes_are_lined_up(
  entered: Mark,
  outcomes: [Outcome],
  trail: Trail,
  next: Trail,
  position: Size,
  back: [Line],
) {
  require is_an_entry(entered, outcomes, trail, next) and next.present().get(position) == entered
  require back.map(line => line.place()) == next.places
  require every line in back {
    obeys_the_undoing(line, next, position)
      and line.role is not :entered
      and (line.role is :withdrawn) == (line.mark == entered)
  }

  spec lines = outcomes.map(it => it.line)
  claim to_replay(back) == were_in(lines).map(line => line.mark.change)

  prove every line in back {
    line.role.is_in == lines.has(Line { mark: line.mark, role: :stays })
  } by {
    a_line_goes_back(entered, outcomes, trail, next, position, line)
  }

  replayed_by_mark(back, lines)
  new_places_did_not_stay(next.places, lines, trail.next_id)
  the_places_that_are_left(entered, outcomes, trail, next)
  stayed_is_what_was_in(next.places.filter(it => it.mark.id <= trail.next_id), lines, lines)
}

// Making a history's own changes again raises none of them, and gives the same history.
proof fn a_history_replays_cleanly(history: History, again: Replay, answers: Answers, count: Size) {
  require count <= history.changes.size
  require again.steps.map(step => step.change) == history.changes
  require again.history.changes == again.steps.flat_map(step => step.kept())
  require again.history.terms == history.terms and again.history.opening() == history.opening()
  require every i, step in again.steps {
    is_fair(step, answers)
      and has_met(step, again.history, again.steps[..i].flat_map(it => it.kept()).size)
  }

  claim again.steps[..count].flat_map(step => step.kept()) == history.changes[..count]
  claim count <= again.history.changes.size
  claim every i in 0..count { again.steps[i].verdict is :fits }
  claim every i in 0..=count { again.history.covers[i] == history.covers[i] }

  if count == 0 { return }
  a_history_replays_cleanly(history, again, answers, count - 1)
  step = again.steps[count - 1]
  met = history.cover_after(count - 1, step.change.effective)
  prove identical(step.cover, again.history.cover_after(count - 1, step.change.effective))
  prove step.change == history.changes[count - 1]
  prove step.cover == met
  prove step.verdict is :fits
  prove again.steps == again.steps[..count - 1] + [step] + again.steps[count..]
  prove again.history.changes
    == history.changes[..count - 1] + [step.change] + again.steps[count..].flat_map(it => it.kept())
  prove again.history.changes[count - 1] == step.change
  prove again.history.covers[count] == step.cover.after(step.change.what)
  prove history.covers[count] == met.after(step.change.what)
  equal_covers_stay_equal(step.cover, met, step.change.what)
  prove again.history.covers[count] == history.covers[count]
}

proof fn equal_covers_stay_equal(first: Cover, second: Cover, what: Edit) {
  require first == second and first.after(what) returns _ and second.after(what) returns _
  claim first.after(what) == second.after(what)

  prove every name: Text {
    first.after(what).items.get(name) == second.after(what).items.get(name)
  }

  prove first.after(what).items == second.after(what).items
}
