// What an administrator asks of a history, and where that puts each change.
import ./history { Change, History }
import ./trail { Line, Mark, Trail, in_role, to_replay }

// A request enters a change, or withdraws the one at a position. A correction does both.
pub data Request { entered: Change? = none, withdrawn: Size? = none }

pub fn Request.is_valid_for(self, history: History) -> Bool {
  if @entered is some(change) and not history.term.has(change.effective) { return false }
  if @withdrawn is some(position) { position < history.changes.size } else { @entered is not none }
}

pub fn Request.withdrawn_from(self, history: History) -> Change? {
  history.changes.get(try @withdrawn)
}

// What the request does to each change, in the order that they'll be made. Withdrawing or
// correcting a change undoes the decisions that were made in the document that entered it.
pub fn Request.line_up(self, history: History, trail: Trail, undoes: Bool = true) -> List<Line> {
  require @is_valid_for(history)
  proved require trail.is_for(history)

  spec changes = to_replay(result)
  claim is_in_date_order(changes) and every change in changes { history.term.has(change.effective) }

  // The entered change and any that come back slip in among the others, which keep their order.
  spec others = result.filter(line => line.role.was_in)
  claim others.map(line => line.mark.change) == history.changes
  claim every position, line in others { (line.role is :withdrawn) == (@withdrawn == position) }
  claim in_role(result, :entered) == if @entered is some(entered) { [entered] } else { [] }

  // Only a withdrawal or a correction undoes anything.
  claim if @withdrawn is none {
    every line in result { line.role is not (:brought_back | :taken_out) }
  }

  undone = if undoes and @withdrawn is some(position) { trail.undone_with(position) } else { [] }
  var lines = trail.lines(@withdrawn, undone)
  if @entered is some(change) {
    mark = Mark { id: trail.next_id, change }
    lines.insert(place_for(change, lines), Line { mark, role: :entered })
  }

  lines
}

// A change goes after any others on its day, since it was reported after them. But a correction
// that keeps its date keeps its place, as the rest of that day may depend on it.
fn place_for(entered: Change, lines: [Line]) -> Size {
  lines.find_where(line => {
    day = line.mark.change.effective
    day > entered.effective or (day == entered.effective and line.role is :withdrawn)
  }) else lines.size
}

pub spec fn is_in_date_order(changes: [Change]) -> Bool {
  every j, later in changes {
    every i in 0..j { changes[i].effective <= later.effective }
  }
}
