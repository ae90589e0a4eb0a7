// What it takes to undo a decision: a history's changes, with those that decisions have displaced
// still in their places among them. It isn't saved, since it's worked out from the documents.
import ./history { Change, History }

// A decision, in which the changes are named by their marks' ids.
pub data Ruling { about: Int, instead: List<Int> }

// Two changes can be alike in every way, so each has an id. `rulings` are the decisions that were
// made in the document that entered it, and a change that a decision put in has none.
pub data Mark { id: Int, change: Change, is_displaced: Bool = false, rulings: List<Ruling> = [] }

// A change that was withdrawn or corrected has no mark, so it can never come back.
pub data Trail { marks: List<Mark>, next_id: Int }

// What a request does to a change: whether it was in the history, and whether it's to be replayed.
pub table Role | was_in: Bool | is_in: Bool {
  stays        | true         | true
  withdrawn    | true         | false
  taken_out    | true         | false
  entered      | false        | true
  brought_back | false        | true
  stays_out    | false        | false
}

pub data Line { mark: Mark, role: Role }

pub fn to_replay(lines: [Line]) -> List<Change> {
  lines.filter(line => line.role.is_in).map(line => line.mark.change)
}

pub fn in_role(lines: [Line], role: Role) -> List<Change> {
  lines.filter(line => line.role == role).map(line => line.mark.change)
}

pub spec fn were_in(lines: [Line]) -> [Line] { lines.filter(line => line.role.was_in) }

pub spec fn is_by_date(lines: [Line]) -> Bool {
  every j, later in lines {
    every i in 0..j {
      lines[i].mark.change.effective <= later.mark.change.effective
    }
  }
}

pub proof fn every_change_has_a_role(lines: [Line]) {
  spec before = were_in(lines).map(line => line.mark.change)
  claim every line in were_in(lines) {
    line.role is :withdrawn
      or to_replay(lines).has(line.mark.change)
      or in_role(lines, :taken_out).has(line.mark.change)
  }

  claim every change in to_replay(lines) {
    before.has(change)
      or in_role(lines, :entered).has(change)
      or in_role(lines, :brought_back).has(change)
  }

  claim every change in in_role(lines, :entered) { to_replay(lines).has(change) }
}

// A trail with no decisions to undo.
pub fn Trail.new(history: History) -> Trail {
  claim result.is_for(history)

  marks = List.filled_by(history.changes.size, id => Mark { id, change: history.changes[id] })
  Trail { marks, next_id: marks.size }
}

pub fn Trail.is_for(self, history: History) -> Bool {
  @marks.filter(mark => not mark.is_displaced).map(mark => mark.change) == history.changes
    and @marks.all(mark => history.term.has(mark.change.effective))
    and @marks.is_sorted_by(mark => mark.change.effective)
}

// The decisions that are undone by withdrawing the change at this position in the history. One is
// left as it is if a change that it put in or kept is no longer there.
pub fn Trail.undone_with(self, position: Size) -> List<Ruling> {
  present = @marks.filter(mark => not mark.is_displaced)
  ids = Set.of(present.map(mark => mark.id))
  present[position].rulings.filter(ruling => ruling.instead.all(id => ids.has(id)))
}

// What becomes of each mark, if the change at `withdrawn` goes and these decisions are undone.
pub fn Trail.lines(self, withdrawn: Size?, undone: [Ruling]) -> List<Line> {
  claim result.size == @marks.size and every i, line in result { line.mark == @marks[i] }
  claim were_in(result).map(line => line.mark.change)
    == @marks.filter(mark => not mark.is_displaced).map(mark => mark.change)
  claim every at, line in were_in(result) { (line.role is :withdrawn) == (withdrawn == at) }
  claim every line in result {
    line.role is not :entered
      and (not undone.is_empty() or line.role is not (:brought_back | :taken_out))
  }

  var lines = List<Line>(), position = 0
  for done, mark in @marks {
    invariant lines.size == done and every i, line in lines { line.mark == @marks[i] }
    invariant position == were_in(lines).size
    invariant were_in(lines).map(line => line.mark.change)
      == @marks[..done].filter(it => not it.is_displaced).map(it => it.change)

    is_decided_on = undone.any(ruling => ruling.about == mark.id)
    role: Role = if mark.is_displaced {
      if is_decided_on { :brought_back } else { :stays_out }
    } else if withdrawn == position {
      :withdrawn
    } else if not is_decided_on and undone.any(ruling => ruling.instead.has(mark.id)) {
      :taken_out
    } else {
      :stays
    }

    lines.push(Line { mark, role })
    if role.was_in { position += 1 }
  }

  lines
}
