// What a customer is sent. A document has its own copy of the history, so it stands by itself.
import json { Json }
import ./history { Change, History }
import ./replay { Decision, replay }
import ./request { Request }
import ./term { Day }

// `adjustment` is a charge if it's positive, and a refund if it's negative.
pub data Document {
  issued_on: Day,
  history: History,
  premium: Int,
  adjustment: Int,
  entered: Change? = none,
  withdrawn: Change? = none,
  decisions: List<Decision> = [],
}

pub Document is Json

pub type Refusal = out_of_date | invalid_request | senseless | undecided

// A policy's first document, which charges for the whole year.
pub fn Document.first(history: History, today: Day) -> Document {
  premium = history.premium()
  Document { issued_on: today, history, premium, adjustment: premium }
}

// The document that would supersede this one.
pub fn Document.next(self, request: Request, decisions: [Decision], today: Day) -> Document {
  claim succeeds == (request.is_valid_for(@history) and can_issue(@history, request, decisions))
  claim if succeeds {
    result.history == replay(@history, request.line_up(@history), decisions).history
      and follows(result, self)
  }

  // No change goes missing, unless it was withdrawn or an administrator decided about it.
  claim if succeeds {
    every change in @history.changes {
      result.history.changes.has(change)
        or request.withdrawn_from(@history) == change
        or any decision in decisions {
          decision.change == change and result.decisions.has(decision)
        }
    }
  }

  claim if succeeds and request.entered is some(change) { result.history.changes.has(change) }

  if not request.is_valid_for(@history) { fail Refusal.invalid_request }
  replayed = replay(@history, request.line_up(@history), decisions)
  if replayed.objection_to(request.entered) is not none { fail Refusal.senseless }
  if not replayed.is_settled() { fail Refusal.undecided }

  premium = replayed.history.premium()
  Document {
    issued_on: max(today, @issued_on),  // A clock that's been set back can't backdate a document.
    history: replayed.history,
    premium,
    adjustment: premium - @premium,
    entered: request.entered,
    withdrawn: request.withdrawn_from(@history),
    decisions: replayed.steps.filter_map(step => step.decision()),
  }
}

// The entered change has to make sense as it is, and each of the others has to be settled.
spec fn can_issue(history: History, request: Request, decisions: [Decision]) -> Bool {
  every step in replay(history, request.line_up(history), decisions).steps {
    step.verdict is :fits or (step.verdict is :decided(_) and request.entered != step.change)
  }
}

// Whether a document can come straight after `previous`.
pub fn follows(document: Document, previous: Document) -> Bool {
  document.issued_on >= previous.issued_on
    and document.history.term == previous.history.term
    and document.premium == document.history.premium()
    and i128(previous.premium) + document.adjustment == document.premium
}
