// A dropped change may be a real one that only had to make way, so the administrator is told when
// it would fit again. This goes by what the documents say, and so works where the trail has no
// decision.
import ./alias { RaisedItems, follow, raised_items }
import ./document { Document }
import ./history { Change, History }
import ./names_now { with_item }

// The changes that these documents dropped and that stay out, and that could be entered after
// `next` but not before it.
pub fn fitting_again(documents: [Document], next: Document) -> List<Change> {
  require documents.size >= 1

  before = documents[documents.size - 1].history
  old_names = raised_items(documents)
  var names = copy old_names, found = List<Change>()
  follow(edit names, next)
  for i, document in documents {
    for decision in document.decisions {
      if not decision.instead.is_empty() or undoes(next, i + 1) { continue }
      (was, now) = (named(decision.change, i + 1, old_names), named(decision.change, i + 1, names))
      if fits(was, before) or not fits(now, next.history) { continue }
      if not documents[i + 1..].any(later => undoes(later, i + 1)) { found.push(now) }
    }
  }

  found
}

// `number` is that of the document that raised the change.
fn named(change: Change, number: Int, names: RaisedItems) -> Change {
  name = change.what.item() else return change
  with_item(change, names[(number, name)].spelling())
}

// Whether a document brings back what the one with that number dropped, which is all or none.
fn undoes(document: Document, number: Int) -> Bool {
  document.withdrawn?.document == number and not document.brought_back.is_empty()
}

// A change that's entered goes after any others on its day.
fn fits(change: Change, history: History) -> Bool {
  history.cover_on(change.effective).objection_to(change.what) is none
}
