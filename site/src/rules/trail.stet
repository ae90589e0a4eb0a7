// What it takes to undo a decision: a history's changes, with those that decisions have displaced
// still in their places among them. It isn't saved, since it's worked out from the documents.
import ./history { Change, History }

// A decision, in which the changes are named by their marks' ids.
pub data Ruling { about: Int, instead: List<Int> }

// Two changes can be alike in every way, so each has an id. `rulings` are the decisions that were
// made in the document that entered it, and a change that a decision put in has none.
pub data Mark { id: Int, change: Change, is_displaced: Bool = false, rulings: List<Ruling> = [] }

// A change that was withdrawn or corrected has no mark, so it can never come back.
pub data Trail { marks: List<Mark>, next_id: Int }

// What a request does to a change: whether it was in the history, and whether it's to be replayed.
pub table Role | was_in: Bool | is_in: Bool {
  stays        | true         | true
  withdrawn    | true         | false
  taken_out    | true         | false
  entered      | false        | true
  brought_back | false        | true
  stays_out    | false        | false
}

pub data Line { mark: Mark, role: Role }

pub fn to_replay(lines: [Line]) -> List<Change> {
  lines.filter(line => line.role.is_in).map(line => line.mark.change)
}

pub fn in_role(lines: [Line], role: Role) -> List<Change> {
  lines.filter(line => line.role == role).map(line => line.mark.change)
}

// A trail with no decisions to undo.
pub fn Trail.new(history: History) -> Trail {
  claim result.is_for(history)

  marks = List.filled_by(history.changes.size, id => Mark { id, change: history.changes[id] })
  Trail { marks, next_id: marks.size }
}

pub fn Trail.is_for(self, history: History) -> Bool {
  @marks.filter(mark => not mark.is_displaced).map(mark => mark.change) == history.changes
    and @marks.all(mark => history.term.has(mark.change.effective))
    and @marks.is_sorted_by(mark => mark.change.effective)
}

// The decisions that are undone by withdrawing the change at this position in the history. One is
// left as it is if a change that it put in or kept is no longer there.
pub fn Trail.undone_with(self, position: Size) -> List<Ruling> {
  present = @marks.filter(mark => not mark.is_displaced)
  ids = Set.of(present.map(mark => mark.id))
  present[position].rulings.filter(ruling => ruling.instead.all(id => ids.has(id)))
}

// What becomes of each mark, if the change at `withdrawn` goes and these decisions are undone.
pub fn Trail.lines(self, withdrawn: Size?, undone: [Ruling]) -> List<Line> {
  var lines = List<Line>(), position = 0
  for mark in @marks {
    is_raised = undone.any(ruling => ruling.about == mark.id)
    role: Role = if mark.is_displaced {
      if is_raised { :brought_back } else { :stays_out }
    } else if withdrawn == position {
      :withdrawn
    } else if not is_raised and undone.any(ruling => ruling.instead.has(mark.id)) {
      :taken_out
    } else {
      :stays
    }

    lines.push(Line { mark, role })
    if role.was_in { position += 1 }
  }

  lines
}
