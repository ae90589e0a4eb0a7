// A dropped change may be a real one that only had to make way, so the administrator is told when
// it would fit again. This goes by what the documents say, and so works where the trail has no
// decision.
import ./document { Document }
import ./history { Change, History }
import ./names_now { changes_as_named_now }

// The changes that were dropped earlier and have stayed out, and that could be entered after the
// last of these documents but not before it.
pub fn fitting_again(documents: [Document]) -> List<Change> {
  require documents.size >= 2

  last = documents.size - 1
  var found = List<Change>()
  for i, document in documents[..last] {
    if documents[i + 1..].any(later => undoes(later, i + 1)) { continue }
    dropped = document.decisions.filter(it => it.instead.is_empty()).map(it => it.change)
    was = changes_as_named_now(dropped, documents[i + 1..last])
    for j, now in changes_as_named_now(dropped, documents[i + 1..]) {
      if fits(now, documents[last].history) and not fits(was[j], documents[last - 1].history) {
        found.push(now)
      }
    }
  }

  found
}

// Whether a document brings back what the one with that number dropped, which is all or none.
fn undoes(document: Document, number: Int) -> Bool {
  document.withdrawn?.document == number and not document.brought_back.is_empty()
}

// A change that's entered goes after any others on its day.
fn fits(change: Change, history: History) -> Bool {
  history.cover_on(change.effective).objection_to(change.what) is none
}
