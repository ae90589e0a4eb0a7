// Works out a policy's trail from its documents.
import ./account { Outcome, account_for, all_decided, an_account_balances, reasons_balance }
import ./advance { advance, comes_after }
import ./choices { Kinds, note_kinds }
import ./document { Document }
import ./history { Change, History }
import ./names/applying_a_fix { NameFix }
import ./replay { Decision }
import ./trail { Ruling, Trail, in_role }

part proofs/retrace

// `doubted` is the number of the last document whose reasons don't account for its history, or 0.
// Such a document was edited by hand. It can still be opened, but no decision up to it can be
// undone.
pub data Retraced { trail: Trail, doubted: Size = 0, kinds: Kinds }

// What's known from a history alone, with no decision to undo.
fn Retraced.new(history: History, doubted: Size = 0) -> Retraced {
  claim result.trail.is_for(history)
    and result.trail.rulings.is_empty()
    and result.doubted == doubted

  trail = Trail(history)
  var kinds: Kinds = Map()
  note_kinds(edit kinds, trail.present(), history)
  Retraced { trail, doubted, kinds }
}

pub fn retrace(documents: [Document]) -> Retraced {
  require documents.size >= 1
  claim result.trail.is_for(documents[documents.size - 1].history)
  claim result.doubted <= documents.size and is_true_to(result, documents)
  claim identical(one_by_one(documents), some(result))

  var retraced = Retraced(documents[0].history)
  for i in 1..documents.size {
    invariant retraced.trail.is_for(documents[i - 1].history)
    invariant retraced.doubted <= i and is_true_to(retraced, documents[..i])
    invariant identical(one_by_one(documents[..i]), some(retraced))

    proof if documents[i].fix is some(fix) {
      rulings_follow_a_fix(
        retraced.trail.rulings,
        decided_since(documents[..i], max(retraced.doubted, 1)),
        fix,
      )
    }

    retraced = retraced.then(documents[i], i + 1, documents[i - 1].history)
    prove documents[..i + 1] == documents[..i] + [documents[i]]
    prove identical(documents[..i + 1][..i], documents[..i])
  }

  retraced
}

// What's known after one more document, whose history follows `before`.
fn Retraced.then(self, document: Document, number: Size, before: History) -> Retraced {
  proved require @trail.is_for(before)
  claim result.trail.is_for(document.history)
  claim if document.fix is some(fix) {
    if document.fixes(before) {
      identical(result, Retraced { ..self, trail: @trail.fixed(fix) })
        and explains_its_history(document, before)
    } else {
      result.doubted == number and result.trail.rulings.is_empty()
    }
  } else if document.renews(before) {
    identical(result, self)
  } else if account_for(document, before, @trail) is some(outcomes) {
    result.doubted == @doubted
      and comes_after(result.trail, @trail, outcomes)
      and reasons_balance(document, before)
      and are_rulings_of(result.trail.rulings[@trail.rulings.size..], decided_in(document))
  } else {
    result.doubted == number and result.trail.rulings.is_empty()
  }

  if document.fix is some(fix) {
    if not document.fixes(before) { return Retraced(document.history, doubted: number) }
    proof a_fixed_trail_is_for(@trail, before, fix, document.history)
    return Retraced { ..copy self, trail: @trail.fixed(fix) }
  }

  if document.renews(before) { return self }
  outcomes =
    account_for(document, before, @trail) else return Retraced(document.history, doubted: number)

  proof an_account_balances(outcomes, document, before)
  proof decided_outcomes(outcomes)
  proof the_entered_outcome(outcomes)
  trail = advance(@trail, outcomes, before.terms)
  var kinds = copy @kinds
  note_kinds(edit kinds, trail.present(), document.history)
  Retraced { trail, doubted: @doubted, kinds }
}

// The reasons of each document since the doubted one balance, and the trail has just the decisions
// of those documents, each under the change that its document entered.
pub spec fn is_true_to(retraced: Retraced, documents: [Document]) -> Bool {
  since = max(retraced.doubted, 1)
  since <= documents.size
    and (every j in since..documents.size {
      explains_its_history(documents[j], documents[j - 1].history)
    })
    and are_rulings_of(retraced.trail.rulings, decided_since(documents, since))
}

// A fix has no other reason, and has the very changes that there were, under the right name.
spec fn explains_its_history(document: Document, before: History) -> Bool {
  fix = document.fix else return reasons_balance(document, before)
  document.touches_no_change()
    and document.history.changes == before.changes.map(change => fix.in_change(change))
}

// A decision, with the change that its document entered.
spec data Decided { cause: Change?, about: Change, is_kept: Bool, instead: [Change] }

spec fn decided_in(document: Document) -> [Decided] {
  document.decisions.map(decision => Decided {
    cause: document.entered,
    about: decision.change,
    is_kept: decision.instead.last() == decision.change,
    instead: decision.instead,
  })
}

// The decisions after the first `since` documents, each with any later fixes made to it.
spec fn decided_since(documents: [Document], since: Int) -> [Decided] {
  count = documents.size
  if count <= max(since, 0) { return [] }
  (earlier, last) = (decided_since(documents[..count - 1], since), documents[count - 1])
  if last.fix is some(fix) {
    earlier.map(it => with_fix(it, fix))
  } else {
    earlier + decided_in(last)
  }
}

spec fn with_fix(decided: Decided, fix: NameFix) -> Decided {
  Decided {
    cause: decided.cause.map(change => fix.in_change(change)),
    about: fix.in_change(decided.about),
    is_kept: decided.is_kept,
    instead: decided.instead.map(change => fix.in_change(change)),
  }
}

spec fn are_rulings_of(rulings: [Ruling], decided: [Decided]) -> Bool {
  rulings.size == decided.size and every i, ruling in rulings { is_ruling_of(ruling, decided[i]) }
}

spec fn is_ruling_of(ruling: Ruling, decided: Decided) -> Bool {
  kept: [Change] = if ruling.is_kept { [decided.about] } else { [] }
  ruling.cause?.change == decided.cause
    and ruling.about.change == decided.about
    and ruling.is_kept == decided.is_kept
    and ruling.put_in.map(mark => mark.change) + kept == decided.instead
}

// What's known of the earlier documents doesn't depend on the later ones. It's none only if a call
// doesn't return, which is why the two calls are wrapped.
pub spec fn one_by_one(documents: [Document]) -> Retraced? {
  count = documents.size
  last = try documents.last()
  if count == 1 { return try_first(last) }
  if count > Size.max_items() { return none }
  try_then(try one_by_one(documents[..count - 1]), last, count, documents[count - 2].history)
}

fn try_first(document: Document) -> Retraced? { Retraced(document.history) }

fn try_then(earlier: Retraced, document: Document, number: Size, before: History) -> Retraced? {
  if not earlier.trail.is_for(before) { return none }
  earlier.then(document, number, before)
}
