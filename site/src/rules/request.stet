// What an administrator asks of a history, and where that puts each change.
import ./history { Change, History }

// A request enters a change, or withdraws the one at a position. A correction does both.
pub data Request { entered: Change? = none, withdrawn: Size? = none }

pub fn Request.is_valid_for(self, history: History) -> Bool {
  if @entered is some(change) and not history.term.has(change.effective) { return false }
  if @withdrawn is some(position) { position < history.changes.size } else { @entered is not none }
}

pub fn Request.withdrawn_from(self, history: History) -> Change? {
  history.changes.get(try @withdrawn)
}

// The changes that the request leaves to be replayed, in the order that they'll be made.
pub fn Request.line_up(self, history: History) -> List<Change> {
  require @is_valid_for(history)

  spec others = if @withdrawn is some(at) { history.changes.without(at) } else { history.changes }
  claim is_in_date_order(result) and every change in result { history.term.has(change.effective) }

  // The entered change slips in among the others, which keep their order.
  claim match @entered {
    some(entered) => any at in 0..result.size {
      result[at] == entered and result.without(at) == others
    }
    none => result == others
  }

  claim if @entered is some(entered) { result.has(entered) }
  claim every change in history.changes { result.has(change) or @withdrawn_from(history) == change }

  var changes = copy history.changes
  if @withdrawn is some(position) { changes.remove(position) }
  if @entered is some(entered) {
    changes.insert(@place_for(entered, history, changes), entered)
  }

  changes
}

// A change goes after any others on its day, since it was reported after them. But a correction
// that keeps its date keeps its place, as the rest of that day may depend on it.
fn Request.place_for(self, entered: Change, history: History, others: [Change]) -> Size {
  if @withdrawn is some(position) and history.changes[position].effective == entered.effective {
    return position
  }

  others.find_where(other => other.effective > entered.effective) else others.size
}

pub spec fn is_in_date_order(changes: [Change]) -> Bool {
  every j, later in changes {
    every i in 0..j { changes[i].effective <= later.effective }
  }
}
