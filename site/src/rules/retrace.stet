// Works out a policy's trail from its documents.
import ./account { Outcome, account_for, all_decided, an_account_balances, reasons_balance }
import ./advance { advance, comes_after, records }
import ./choices { Kinds, note_kinds }
import ./document { Document }
import ./history { Change, History }
import ./replay { Decision }
import ./trail { Ruling, Trail, in_role }

part proofs/retrace

// `doubted` is the number of the last document whose reasons don't account for its history, or 0.
// Such a document was edited by hand. It can still be opened, but no decision up to it can be
// undone.
pub data Retraced { trail: Trail, doubted: Size = 0, kinds: Kinds }

// What's known from a history alone, with no decision to undo.
fn Retraced.new(history: History, doubted: Size = 0) -> Retraced {
  claim result.trail.is_for(history)
    and result.trail.rulings.is_empty()
    and result.doubted == doubted

  trail = Trail(history)
  var kinds: Kinds = Map()
  note_kinds(edit kinds, trail.present(), history)
  Retraced { trail, doubted, kinds }
}

pub fn retrace(documents: [Document]) -> Retraced {
  require documents.size >= 1
  claim result.trail.is_for(documents[documents.size - 1].history)
  claim result.doubted <= documents.size and is_true_to(result, documents)
  claim identical(one_by_one(documents), some(result))

  var retraced = Retraced(documents[0].history)
  for i in 1..documents.size {
    invariant retraced.trail.is_for(documents[i - 1].history)
    invariant retraced.doubted <= i and is_true_to(retraced, documents[..i])
    invariant identical(one_by_one(documents[..i]), some(retraced))

    retraced = retraced.then(documents[i], i + 1, documents[i - 1].history)
    prove documents[..i + 1] == documents[..i] + [documents[i]]
    prove identical(documents[..i + 1][..i], documents[..i])
  }

  retraced
}

// What's known after one more document, whose history follows `before`.
fn Retraced.then(self, document: Document, number: Size, before: History) -> Retraced {
  proved require @trail.is_for(before)
  claim result.trail.is_for(document.history)
  claim if document.renews(before) {
    identical(result, self)
  } else if document.fix_to(before) is some(fix) {
    identical(result, Retraced { ..self, trail: @trail.fixed(fix) })
  } else if account_for(document, before, @trail) is some(outcomes) {
    result.doubted == @doubted
      and comes_after(result.trail, @trail, outcomes)
      and reasons_balance(document, before)
      and are_rulings_of(result.trail.rulings[@trail.rulings.size..], decided_in(document))
  } else {
    result.doubted == number and result.trail.rulings.is_empty()
  }

  if document.renews(before) { return self }
  if document.fix_to(before) is some(fix) { return Retraced { ..copy self, trail: @trail.fixed(fix) } }
  outcomes =
    account_for(document, before, @trail) else return Retraced(document.history, doubted: number)

  proof an_account_balances(outcomes, document, before)
  proof decided_outcomes(outcomes)
  proof the_entered_outcome(outcomes)
  trail = advance(@trail, outcomes, before.terms)
  var kinds = copy @kinds
  note_kinds(edit kinds, trail.present(), document.history)
  Retraced { trail, doubted: @doubted, kinds }
}

// The reasons of each document since the doubted one balance, and the trail has just the decisions
// of those documents, each under the change that its document entered.
pub spec fn is_true_to(retraced: Retraced, documents: [Document]) -> Bool {
  since = max(retraced.doubted, 1)
  since <= documents.size
    and (every j in since..documents.size {
      reasons_balance(documents[j], documents[j - 1].history)
    })
    and are_rulings_of(retraced.trail.rulings, documents[since..].flat_map(it => decided_in(it)))
}

spec fn decided_in(document: Document) -> [(Change?, Decision)] {
  document.decisions.map(decision => (document.entered, decision))
}

spec fn are_rulings_of(rulings: [Ruling], decided: [(Change?, Decision)]) -> Bool {
  rulings.size == decided.size and every i, ruling in rulings {
    ruling.cause?.change == decided[i].0 and records(ruling, decided[i].1)
  }
}

// What's known of the earlier documents doesn't depend on the later ones. It's none only if a call
// doesn't return, which is why the two calls are wrapped.
pub spec fn one_by_one(documents: [Document]) -> Retraced? {
  count = documents.size
  last = try documents.last()
  if count == 1 { return try_first(last) }
  if count > Size.max_items() { return none }
  try_then(try one_by_one(documents[..count - 1]), last, count, documents[count - 2].history)
}

fn try_first(document: Document) -> Retraced? { Retraced(document.history) }

fn try_then(earlier: Retraced, document: Document, number: Size, before: History) -> Retraced? {
  if not earlier.trail.is_for(before) { return none }
  earlier.then(document, number, before)
}
