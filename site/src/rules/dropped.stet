// A dropped change may be a real one that only had to make way, so the administrator is told when
// it would fit again. This goes by what the documents say, and so works where the trail has no
// decision.
import ./document { Document }
import ./history { Change, History }
import ./names/following_an_item { RaisedItems, follow, raised_items }
import ./names/under_todays_names { with_item }

// `number` is that of the document that dropped the change, and `change` is as that has it.
data Dropped { number: Int, change: Change }

// The changes that these documents dropped and that stay out, and that could be entered after
// `next` but not before it.
pub fn fitting_again(documents: [Document], next: Document) -> List<Change> {
  require documents.size >= 1

  spec was = names_around(documents, next).0
  spec now = names_around(documents, next).1
  claim every change: Change {
    result.has(change) == any dropped in staying_out(documents, next) {
      change == dropped.named(now)
        and fits(change, next.history)
        and not fits(dropped.named(was), documents[documents.size - 1].history)
    }
  }

  before = documents[documents.size - 1].history
  (old_names, names) = names_around(documents, next)
  staying_out(documents, next)
    .filter(it => fits(it.named(names), next.history) and not fits(it.named(old_names), before))
    .map(it => it.named(names))
}

fn staying_out(documents: [Document], next: Document) -> List<Dropped> {
  claim every dropped: Dropped {
    result.has(dropped) == any i, document in documents {
      dropped.number == i + 1
        and (any it in document.decisions { it.change == dropped.change and it.instead.is_empty() })
        and (every j in i + 1..documents.size { not undoes(documents[j], i + 1) })
        and not undoes(next, i + 1)
    }
  }

  var found = List<Dropped>()
  for i, document in documents {
    drops = document.decisions.filter(it => it.instead.is_empty())
    if drops.is_empty() or undoes(next, i + 1) { continue }
    if documents[i + 1..].any(later => undoes(later, i + 1)) { continue }
    found += drops.map(it => Dropped { number: i + 1, change: it.change })
  }

  found
}

// Whether a document brings back what the one with that number dropped, which is all or none.
fn undoes(document: Document, number: Int) -> Bool {
  document.withdrawn?.document == number and not document.brought_back.is_empty()
}

// What the items are called before `next`, and after it.
fn names_around(documents: [Document], next: Document) -> (RaisedItems, RaisedItems) {
  before = raised_items(documents)
  var after = copy before
  follow(edit after, next)
  (before, after)
}

fn Dropped.named(self, names: RaisedItems) -> Change {
  claim result.effective == @change.effective
  claim @change.what.item() is not none or result == @change

  name = @change.what.item() else return @change
  with_item(@change, names[(@number, name)].spelling())
}

// A change that's entered goes after any others on its day.
fn fits(change: Change, history: History) -> Bool {
  history.cover_on(change.effective).objection_to(change.what) is none
}
