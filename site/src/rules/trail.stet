// What it takes to undo a decision: a history's changes, with those that decisions have displaced
// still in their places among them. It isn't saved, since it's worked out from the documents.
//
// These types follow one change through one document, and back into the trail:
//
//   Place     is where the change stands in the trail, whether it's in the history or displaced.
//   Line      is what a request does to it. `Request.line_up` gives one for each Place, and one
//             for the change that's entered.
//   Step      is its turn in the replay, which only a Line that's in gets (replay.stet).
//   Decision  is the answer to a Step that was raised. It's the only one of these that's saved, and
//             it gives changes by what they say, with no ids.
//   Outcome   is a Line with its Decision, if it had one, as read back from the issued document
//             (account.stet).
//   Ruling    is a Decision as the trail keeps it, with ids and with the change that caused it, so
//             that it can be undone.
//
// `advance` makes the next trail's Places and Rulings from a document's Outcomes, and `retrace`
// does that for each of a policy's documents in turn.
import ./history { Change, History }
import ./names/applying_a_fix { NameFix }
import ./terms { Terms }

// Two changes can be alike in every way, so each has an id.
pub data Mark { id: Int, change: Change }

pub data Place { mark: Mark, is_displaced: Bool = false }

// A decision about a raised change, which either kept it or displaced it. `cause` is the change
// that the decision's document entered, and a withdrawal has none.
pub data Ruling { cause: Mark?, about: Mark, is_kept: Bool, put_in: List<Mark> }

// A change that was withdrawn or corrected has no place, so it can never come back.
pub type Trail {
  pub readonly places: List<Place>,
  pub readonly rulings: List<Ruling> = [],
  pub readonly next_id: Int,
}
  claim uses_each_id_once(@places, @rulings, @next_id)

// No two changes have the same id, and one that's gone never passes its decisions to a new one.
pub spec fn uses_each_id_once(places: [Place], rulings: [Ruling], next_id: Int) -> Bool {
  (every j, later in places {
    later.mark.id < next_id and every i in 0..j { places[i].mark.id != later.mark.id }
  }) and every ruling in rulings { ruling.cause is not some(cause) or cause.id < next_id }
}

// What a request does to a change: whether it was in the history, and whether it's to be replayed.
pub table Role | was_in: Bool | is_in: Bool {
  stays        | true         | true
  withdrawn    | true         | false
  taken_out    | true         | false
  entered      | false        | true
  brought_back | false        | true
  stays_out    | false        | false
}

pub data Line { mark: Mark, role: Role }

// Where the line's change stood before the request.
pub spec fn Line.place(self) -> Place { Place { mark: @mark, is_displaced: not @role.was_in } }

pub fn to_replay(lines: [Line]) -> List<Change> {
  lines.filter(line => line.role.is_in).map(line => line.mark.change)
}

pub fn in_role(lines: [Line], role: Role) -> List<Change> {
  lines.filter(line => line.role == role).map(line => line.mark.change)
}

pub spec fn were_in(lines: [Line]) -> [Line] { lines.filter(line => line.role.was_in) }

pub spec fn is_by_date(lines: [Line]) -> Bool {
  every j, later in lines {
    every i in 0..j {
      lines[i].mark.change.effective <= later.mark.change.effective
    }
  }
}

// So an answer that's kept under one line's id can't be taken for another's.
pub spec fn have_own_ids(lines: [Line], last_id: Int) -> Bool {
  every j, later in lines {
    later.mark.id <= last_id and every i in 0..j { lines[i].mark.id != later.mark.id }
  }
}

// Whether these are the trail's places, in its order, with at most one new change among them.
pub spec fn is_lined_up(lines: [Line], trail: Trail, terms: Terms) -> Bool {
  lines.filter(line => line.role is not :entered).map(line => line.place()) == trail.places
    and lines.filter(line => line.role is :entered).size <= 1
    and is_by_date(lines)
    and have_own_ids(lines, trail.next_id)
    and every line in lines {
      terms.has(line.mark.change.effective)
        and (line.role is not :entered or line.mark.id == trail.next_id)
    }
}

pub proof fn every_change_has_a_role(lines: [Line]) {
  spec before = were_in(lines).map(line => line.mark.change)
  claim every line in were_in(lines) {
    line.role is :withdrawn
      or to_replay(lines).has(line.mark.change)
      or in_role(lines, :taken_out).has(line.mark.change)
  }

  claim every change in to_replay(lines) {
    before.has(change)
      or in_role(lines, :entered).has(change)
      or in_role(lines, :brought_back).has(change)
  }

  claim every change in in_role(lines, :entered) { to_replay(lines).has(change) }
}

// A trail with no decisions to undo.
pub fn Trail.new(history: History) -> Trail {
  claim result.is_for(history) and result.rulings.is_empty()

  places = List.filled_by(history.changes.size, id => {
    Place { mark: Mark { id, change: history.changes[id] } }
  })

  Trail { places, next_id: places.size }
}

pub fn Trail.of(take places: List<Place>, take rulings: List<Ruling>, next_id: Int) -> Trail {
  proved require uses_each_id_once(places, rulings, next_id)

  Trail { places, rulings, next_id }
}

// The marks of the changes that are in the history, in its order.
pub fn Trail.present(self) -> List<Mark> {
  @places.filter(place => not place.is_displaced).map(place => place.mark)
}

pub fn Trail.is_for(self, history: History) -> Bool {
  @present().map(mark => mark.change) == history.changes
    and @places.all(place => history.terms.has(place.mark.change.effective))
    and @places.is_sorted_by(place => place.mark.change.effective)
}

pub fn Mark.fixed(self, fix: NameFix) -> Mark { Mark { id: @id, change: fix.in_change(@change) } }

pub fn Ruling.fixed(self, fix: NameFix) -> Ruling {
  Ruling {
    cause: @cause.map(mark => mark.fixed(fix)),
    about: @about.fixed(fix),
    is_kept: @is_kept,
    put_in: @put_in.map(mark => mark.fixed(fix)),
  }
}

// The same places and decisions, so that a change that comes back has the item's right name.
pub fn Trail.fixed(self, fix: NameFix) -> Trail {
  claim result.present() == @present().map(mark => mark.fixed(fix))

  proof present_after_a_fix(@places, fix)
  Trail {
    places: @places.map(place => Place { ..place, mark: place.mark.fixed(fix) }),
    rulings: @rulings.map(ruling => ruling.fixed(fix)),
    next_id: @next_id,
  }
}

proof fn present_after_a_fix(places: [Place], fix: NameFix) {
  spec fixed = places.map(place => Place { ..place, mark: place.mark.fixed(fix) })
  claim fixed.filter(place => not place.is_displaced).map(place => place.mark)
    == places
      .filter(place => not place.is_displaced)
      .map(place => place.mark)
      .map(mark => mark.fixed(fix))

  if places.size > 0 { present_after_a_fix(places[..places.size - 1], fix) }
}

// The changes that are in the history, and those that withdrawals could bring back to it. What a
// decision depends on can only have been displaced by a later one, so the latest go first.
pub fn Trail.within_reach(self) -> List<Mark> {
  claim every mark in @present() { result.has(mark) }
  claim every ruling in @rulings {
    every position in 0..@present().size {
      result.has(ruling.about) or not is_undone(ruling, self, position)
    }
  }

  var marks = @present()
  for ruling in reverse @rulings {
    cause = ruling.cause else continue
    if not ruling.is_kept and marks.has(cause) and ruling.put_in.all(mark => marks.has(mark)) {
      marks.push(ruling.about)
    }
  }

  marks
}

// Withdrawing a change undoes each decision of the document that entered it, unless a change that
// the decision put in or kept is no longer there.
pub spec fn is_undone(ruling: Ruling, trail: Trail, withdrawn: Size?) -> Bool {
  position = withdrawn else return false
  present = trail.present()
  ruling.cause == present[position]
    and (not ruling.is_kept or present.has(ruling.about))
    and every mark in ruling.put_in { present.has(mark) }
}

// The decisions that are undone by withdrawing the change at this position in the history.
pub fn Trail.undone_with(self, position: Size) -> List<Ruling> {
  claim every ruling in result { @rulings.has(ruling) and is_undone(ruling, self, position) }
  claim every ruling in @rulings { result.has(ruling) or not is_undone(ruling, self, position) }

  present = @present()
  cause = present[position]
  there = Set.of(present)
  @rulings.filter(ruling => {
    ruling.cause == cause
      and (not ruling.is_kept or there.has(ruling.about))
      and ruling.put_in.all(mark => there.has(mark))
  })
}

// What becomes of each place, if the change at `withdrawn` goes and these decisions are undone.
pub fn Trail.lines(self, withdrawn: Size?, undone: [Ruling]) -> List<Line> {
  claim result.size == @places.size and every i, line in result {
    line.mark == @places[i].mark and line.role.was_in != @places[i].is_displaced
  }

  claim were_in(result).map(line => line.mark) == @present()
  claim every at, line in were_in(result) { (line.role is :withdrawn) == (withdrawn == at) }
  claim every line in result {
    match line.role {
      :brought_back => any ruling in undone { ruling.about == line.mark }
      :stays_out => every ruling in undone { ruling.about != line.mark }
      :taken_out => any ruling in undone { ruling.put_in.has(line.mark) }
      :stays => every ruling in undone { not ruling.put_in.has(line.mark) }
      :withdrawn => true
      :entered => false
    }
  }

  var lines = List<Line>(), position = 0
  for done, place in @places {
    invariant lines.size == done and every i, line in lines {
      line.mark == @places[i].mark and line.role.was_in != @places[i].is_displaced
    }

    invariant position == were_in(lines).size
    invariant were_in(lines).map(line => line.mark)
      == @places[..done].filter(it => not it.is_displaced).map(it => it.mark)

    mark = place.mark
    role: Role = if place.is_displaced {
      if undone.any(ruling => ruling.about == mark) { :brought_back } else { :stays_out }
    } else if withdrawn == position {
      :withdrawn
    } else if undone.any(ruling => ruling.put_in.has(mark)) {
      :taken_out
    } else {
      :stays
    }

    lines.push(Line { mark, role })
    if role.was_in { position += 1 }
  }

  lines
}
