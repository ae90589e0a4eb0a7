// Works out a policy's trail from its documents, which record changes and decisions but not where
// they stood.
import ./document { Document }
import ./history { History }
import ./request { Request }
import ./trail { Line, Mark, Ruling, Trail }

// The trail that `document` leaves, given the history that it superseded and the trail for that.
pub fn retrace(before: History, trail: Trail, document: Document) -> Trail {
  proved require trail.is_for(before)
  claim result.is_for(document.history)

  // A document undid just what it says. Those that the page's first version issued undid nothing.
  undoes = not (document.brought_back.is_empty() and document.taken_out.is_empty())
  for request in possible_requests(before, document) {
    if not request.is_valid_for(before) { continue }
    lines = request.line_up(before, trail, undoes: undoes)
    if settle(lines, document, trail.next_id + 1) is some(next) and next.is_for(document.history) {
      return next
    }
  }

  // The document's reasons don't account for its history, so it was edited by hand. It can still
  // be opened, but no decision up to here can be undone.
  Trail(document.history)
}

// There's only one, unless an older document withdrew one of two changes that were alike.
fn possible_requests(before: History, document: Document) -> List<Request> {
  withdrawn = document.withdrawn else return [Request { entered: document.entered }]
  var requests = List<Request>()
  for position, change in before.changes {
    if change == withdrawn and (document.withdrawn_at else position) == position {
      requests.push(Request { entered: document.entered, withdrawn: position })
    }
  }

  requests
}

// Matches the document's decisions to the lines, in order. It's none if any are left over.
fn settle(lines: [Line], document: Document, first_id: Int) -> Trail? {
  var marks = List<Mark>(), rulings = List<Ruling>(), next_id = first_id, kept = 0
  for line in lines {
    if line.role is :stays_out { marks.push(line.mark) }
    if not line.role.is_in { continue }

    // Of two changes that are alike, the decision is about the one that didn't make sense.
    mark = Mark { ..line.mark, is_displaced: false }
    if document.decisions.get(rulings.size) is some(decision)
        and decision.change == mark.change
        and document.history.covers.get(kept)?.objection_to(mark.change.what) is not none {
      var instead = List<Int>()
      for change in decision.instead {
        if change == mark.change { continue }
        marks.push(Mark { id: next_id, change })
        instead.push(next_id)
        next_id += 1
      }

      is_kept = decision.instead.has(mark.change)
      if is_kept { instead.push(mark.id) }
      rulings.push(Ruling { about: mark.id, instead })
      marks.push(Mark { ..mark, is_displaced: not is_kept })
      kept += decision.instead.size
    } else {
      marks.push(mark)
      kept += 1
    }
  }

  if rulings.size < document.decisions.size { return none }
  entered = lines.first_where(line => line.role is :entered)?.mark.id
  for edit mark in marks {
    if entered == mark.id { mark.rulings = rulings }
  }

  Trail { marks, next_id }
}
