// Works out a policy's trail from its documents.
import ./account { Outcome, account_for }
import ./document { Document }
import ./history { History }
import ./trail { Mark, Place, Ruling, Trail }

// The trail that `document` leaves, given the history that it superseded and the trail for that.
pub fn retrace(before: History, take trail: Trail, document: Document) -> Trail {
  proved require trail.is_for(before)
  claim result.is_for(document.history)

  if account_for(document, before, trail) is some(outcomes) {
    next = advance(trail, outcomes)
    if next.is_for(document.history) { return next }
  }

  // The document's reasons don't account for its history, so it was edited by hand. It can still
  // be opened, but no decision up to here can be undone.
  Trail(document.history)
}

fn advance(take trail: Trail, outcomes: [Outcome]) -> Trail {
  var places = List<Place>(), next_id = trail.next_id + 1, rulings = take trail.rulings
  cause = outcomes.first_where(it => it.line.role is :entered)?.line.mark
  for outcome in outcomes {
    (mark, role) = (outcome.line.mark, outcome.line.role)
    if role is (:withdrawn | :taken_out) { continue }
    decision = outcome.decision else {
      places.push(Place { mark, is_displaced: role is :stays_out })
      continue
    }

    is_kept = decision.instead.last() == mark.change
    var put_in = List<Mark>()
    for change in decision.instead[..decision.instead.size - if is_kept { 1 } else { 0 }] {
      put_in.push(Mark { id: next_id, change })
      places.push(Place { mark: Mark { id: next_id, change } })
      next_id += 1
    }

    rulings.push(Ruling { cause, about: mark, is_kept, put_in })
    places.push(Place { mark, is_displaced: not is_kept })
  }

  Trail { places, rulings, next_id }
}
