// Works out a policy's trail from its documents, which record changes and decisions but not where
// they stood.
import ./document { Document }
import ./history { History }
import ./request { Request }
import ./trail { Line, Mark, Place, Ruling, Trail }

// The trail that `document` leaves, given the history that it superseded and the trail for that.
pub fn retrace(before: History, trail: Trail, document: Document) -> Trail {
  proved require trail.is_for(before)
  claim result.is_for(document.history)

  // A document undid just what it says. Those that the page's first version issued undid nothing.
  undoes = not (document.brought_back.is_empty() and document.taken_out.is_empty())
  for request in possible_requests(before, document) {
    if not request.is_valid_for(before) { continue }
    lines = request.line_up(before, trail, undoes: undoes)
    if settle(trail, lines, document) is some(next) and next.is_for(document.history) {
      return next
    }
  }

  // The document's reasons don't account for its history, so it was edited by hand. It can still
  // be opened, but no decision up to here can be undone.
  Trail(document.history)
}

// There's only one, unless an older document withdrew one of two changes that were alike.
fn possible_requests(before: History, document: Document) -> List<Request> {
  withdrawn = document.withdrawn else return [Request { entered: document.entered }]
  var requests = List<Request>()
  for position, change in before.changes {
    if change == withdrawn and (document.withdrawn_at else position) == position {
      requests.push(Request { entered: document.entered, withdrawn: position })
    }
  }

  requests
}

// Matches the document's decisions to the lines, in order. It's none if any are left over.
fn settle(trail: Trail, lines: [Line], document: Document) -> Trail? {
  var next = Trail { places: [], rulings: copy trail.rulings, next_id: trail.next_id + 1 }
  var decided = 0, kept = 0
  cause = lines.first_where(line => line.role is :entered)?.mark
  for line in lines {
    mark = line.mark
    if line.role is :stays_out { next.places.push(Place { mark, is_displaced: true }) }
    if not line.role.is_in { continue }

    // Of two changes that are alike, the decision is about the one that didn't make sense.
    if document.decisions.get(decided) is some(decision)
        and decision.change == mark.change
        and document.history.covers.get(kept)?.objection_to(mark.change.what) is not none {
      is_kept = decision.instead.last() == mark.change
      var put_in = List<Mark>()
      for change in decision.instead[..decision.instead.size - if is_kept { 1 } else { 0 }] {
        put_in.push(Mark { id: next.next_id, change })
        next.places.push(Place { mark: Mark { id: next.next_id, change } })
        next.next_id += 1
      }

      next.rulings.push(Ruling { cause, about: mark, is_kept, put_in })
      next.places.push(Place { mark, is_displaced: not is_kept })
      decided += 1
      kept += decision.instead.size
    } else {
      next.places.push(Place { mark })
      kept += 1
    }
  }

  if decided < document.decisions.size { return none }
  next
}
