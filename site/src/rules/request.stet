// What an administrator asks of a history, and where that puts each change.
import ./history { Change, History, is_in_date_order }
import ./trail {
  Line, Mark, Trail, have_own_ids, in_role, is_by_date, is_lined_up, is_undone, to_replay, were_in,
}

part proofs/request

// A request enters a change, or withdraws the one at a position. A correction does both.
pub data Request { entered: Change? = none, withdrawn: Size? = none }

pub fn Request.is_valid_for(self, history: History) -> Bool {
  if @entered is some(change) and not history.terms.has(change.effective) { return false }
  if @withdrawn is some(position) { position < history.changes.size } else { @entered is not none }
}

pub fn Request.withdrawn_from(self, history: History) -> Change? {
  history.changes.get(try @withdrawn)
}

// What the request does to each change, in the order that they'll be made. Withdrawing or
// correcting a change undoes the decisions that were made in the document that entered it.
pub fn Request.line_up(self, history: History, trail: Trail, undoes: Bool = true) -> List<Line> {
  require @is_valid_for(history)
  proved require trail.is_for(history)

  spec changes = to_replay(result)
  claim is_in_date_order(changes)
    and every change in changes { history.terms.has(change.effective) }

  // The entered change and any that come back slip in among the others, which keep their order.
  spec others = were_in(result)
  claim others.map(line => line.mark.change) == history.changes
  claim every position, line in others { (line.role is :withdrawn) == (@withdrawn == position) }
  claim in_role(result, :entered) == if @entered is some(entered) { [entered] } else { [] }
  claim in_role(result, :withdrawn)
    == if @withdrawn is some(at) { [history.changes[at]] } else { [] }

  // The entered change has one place on its day, and no other will do.
  claim every at, line in result { line.role is not :entered or is_in_its_place(result, at) }

  // A change that comes back does so to its old place.
  claim is_lined_up(result, trail, history.terms)

  // Just what the undone decisions displaced comes back, and just what they put in goes.
  claim every line in result {
    obeys_the_undoing(line, trail, if undoes { @withdrawn } else { none })
  }

  // Only a withdrawal or a correction undoes anything.
  claim if @withdrawn is none {
    every line in result { line.role is not (:brought_back | :taken_out) }
  }

  undone = if undoes and @withdrawn is some(position) { trail.undone_with(position) } else { [] }
  var lines = trail.lines(@withdrawn, undone)
  spec unentered = lines
  prove unentered.map(line => line.place()) == trail.places
  if @entered is some(change) { slip_in(edit lines, Mark { id: trail.next_id, change }) }

  proof replayed_in_date_order(lines)
  proof withdraws_at_most_one(lines, @withdrawn)
  prove lines.filter(line => line.role is :entered).size == in_role(lines, :entered).size
  prove lines.filter(line => line.role is not :entered) == unentered
  lines
}

pub spec fn obeys_the_undoing(line: Line, trail: Trail, withdrawn: Size?) -> Bool {
  match line.role {
    :brought_back | :stays_out => (line.role is :brought_back) == any ruling in trail.rulings {
      is_undone(ruling, trail, withdrawn) and ruling.about == line.mark
    }
    :taken_out | :stays => (line.role is :taken_out) == any ruling in trail.rulings {
      is_undone(ruling, trail, withdrawn) and ruling.put_in.has(line.mark)
    }
    :withdrawn | :entered => true
  }
}

// A change goes after any others on its day, since it was reported after them. But a correction
// that keeps its date keeps its place, as the rest of that day may depend on it.
pub spec fn is_in_its_place(lines: [Line], at: Size) -> Bool {
  day = lines[at].mark.change.effective
  if any line in lines {
    line.role is :withdrawn and line.mark.change.effective == day
  } {
    lines.get(at + 1)?.role == :withdrawn
  } else {
    every i, line in lines { (i <= at) == (line.mark.change.effective <= day) }
  }
}

fn slip_in(edit lines: List<Line>, mark: Mark) {
  proved require is_by_date(lines) and every line in lines { line.role is not :entered }
  claim is_by_date(lines) and were_in(lines) == were_in(old lines)
  claim in_role(lines, :entered) == [mark.change]
  claim if have_own_ids(old lines, mark.id - 1) { have_own_ids(lines, mark.id) }
  claim lines.filter(line => line.role is not :entered) == old lines
  claim every at, line in lines { line.role is not :entered or is_in_its_place(lines, at) }
  claim every line in lines {
    (old lines).has(line) or line == Line { mark, role: :entered }
  }

  place = lines.find_where(line => {
    day = line.mark.change.effective
    day > mark.change.effective or (day == mark.change.effective and line.role is :withdrawn)
  }) else lines.size

  spec (earlier, later) = (lines[..place], lines[place..])
  prove in_role(earlier, :entered) == [] and in_role(later, :entered) == []
  lines.insert(place, Line { mark, role: :entered })
}
