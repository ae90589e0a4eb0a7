// What a customer is sent. A document has its own copy of the history, so it stands by itself.
import json { Json }
import ./history { Change, History }
import ./names/applying_a_fix { NameFix }
import ./rates { Rates }
import ./renewing { obstacle_to_renewing }
import ./replay { Answers, Decision, replay }
import ./request { Request }
import ./term { Day }
import ./trail { Trail, every_change_has_a_role, in_role, to_replay }

// A document is always drawn in the wording that it was issued in. `brief` doesn't name an item's
// kind or the rates that a policy switches to. To alter what documents say, add a case here.
pub type Wording = brief | detailed

pub const current_wording = Wording.detailed

// `history`, `premium` and `adjustment` are those of all the years that the policy had by then.
// `adjustment` is a charge if it's positive, and a refund if it's negative. `brought_back` and
// `taken_out` are what came of undoing the decisions that were made when `withdrawn` was entered.
// `withdrawn_at` is where that stood in the superseded history, which older documents don't say.
// Nor do they give their wording. A document that has a `fix` does nothing else.
pub data Document {
  issued_on: Day,
  history: History,
  premium: Int,
  adjustment: Int,
  entered: Change? = none,
  withdrawn: Change? = none,
  withdrawn_at: Size? = none,
  brought_back: List<Change> = [],
  taken_out: List<Change> = [],
  decisions: List<Decision> = [],
  wording: Wording = :brief,
  fix: NameFix? = none,
}

pub Document is Json

pub type Refusal = out_of_date | invalid_request | senseless | undecided | not_renewable

// A policy's first document, which charges for the whole year.
pub fn Document.first(history: History, today: Day) -> Document {
  claim result.wording == current_wording

  premium = history.premium()
  Document { issued_on: today, history, premium, adjustment: premium, wording: current_wording }
}

// The document that would follow this one, to renew the policy at these rates.
pub fn Document.renewal(self, rates: Rates, today: Day) -> Document {
  claim succeeds == (obstacle_to_renewing(@history, today) is none)
  claim if succeeds { identical(result.history, @history.renewed(rates)) }
  claim if succeeds {
    follows(result, self) and result.renews(@history) and result.wording == current_wording
  }

  if obstacle_to_renewing(@history, today) is not none { fail Refusal.not_renewable }
  history = @history.renewed(rates)
  premium = history.premium()
  Document {
    issued_on: max(today, @issued_on),
    history,
    premium,
    adjustment: premium - @premium,
    wording: current_wording,
  }
}

// Whether this adds a year to `before`, and does nothing else.
pub fn Document.renews(self, before: History) -> Bool {
  @history.terms.count() == before.terms.count() + 1
    and @history.terms.continues(before.terms)
    and @history.opening() == before.opening()
    and @history.changes == before.changes
    and @touches_no_change()
}

// The document that would follow this one, to fix an item's name.
pub fn Document.fixing(self, fix: NameFix, today: Day) -> Document {
  proved require @history.admits(fix)
  claim identical(result.history, @history.fixed(fix)) and result.fix == fix
  claim if result.fixes(@history) returns fixes { fixes }
  claim follows(result, self) and result.wording == current_wording
  claim if @history.premium() returns was { result.premium == was }

  history = @history.fixed(fix)
  premium = history.premium()
  Document {
    issued_on: max(today, @issued_on),
    history,
    premium,
    adjustment: premium - @premium,
    wording: current_wording,
    fix,
  }
}

// Whether this fixes a name in `before`, and does nothing else.
pub fn Document.fixes(self, before: History) -> Bool {
  fix = @fix else return false
  before.admits(fix) and @history == before.fixed(fix) and @touches_no_change()
}

pub fn Document.touches_no_change(self) -> Bool {
  @entered is none
    and @withdrawn is none
    and @brought_back.is_empty()
    and @taken_out.is_empty()
    and @decisions.is_empty()
}

// The document that would follow this one, to carry out a request.
pub fn Document.next(
  self,
  trail: Trail,
  request: Request,
  answers: Answers,
  today: Day,
) -> Document {
  proved require trail.is_for(@history)

  claim succeeds
    == (request.is_valid_for(@history) and can_issue(@history, trail, request, answers))
  claim if succeeds { follows(result, self) and result.wording == current_wording }

  // No request adds, alters or removes a renewal, or fixes a name.
  claim if succeeds {
    result.history.terms == @history.terms and result.fix is none
  }

  // The history and the reasons are just those of the replay.
  claim if succeeds {
    lines = request.line_up(@history, trail)
    replayed = replay(@history, lines, answers)
    identical(result.history, replayed.history)
      and result.decisions == replayed.steps.filter_map(step => step.decision())
      and result.brought_back == in_role(lines, :brought_back)
      and result.taken_out == in_role(lines, :taken_out)
  }

  // No change leaves the history or comes into it, unless the new document says so.
  claim if succeeds {
    every change in @history.changes {
      result.history.changes.has(change)
        or result.withdrawn == change
        or result.taken_out.has(change)
        or any decision in result.decisions { decision.change == change }
    }
  }

  claim if succeeds {
    every change in result.history.changes {
      @history.changes.has(change)
        or result.entered == change
        or result.brought_back.has(change)
        or any decision in result.decisions { decision.instead.has(change) }
    }
  }

  // It says only what the administrator asked for and decided.
  claim if succeeds {
    result.entered == request.entered
      and result.withdrawn == request.withdrawn_from(@history)
      and result.withdrawn_at == request.withdrawn
      and every decision in result.decisions {
        any _, answer in answers { answer == decision }
      }
  }

  claim if succeeds and request.withdrawn is none {
    result.brought_back.is_empty() and result.taken_out.is_empty()
  }

  claim if succeeds and request.entered is some(change) { result.history.changes.has(change) }

  if not request.is_valid_for(@history) { fail Refusal.invalid_request }
  lines = request.line_up(@history, trail)
  replayed = replay(@history, lines, answers)
  if replayed.objection_to(request.entered) is not none { fail Refusal.senseless }
  if not replayed.is_settled() { fail Refusal.undecided }

  proof every_change_has_a_role(lines)
  prove every change in @history.changes {
    to_replay(lines).has(change)
      or request.withdrawn_from(@history) == change
      or in_role(lines, :taken_out).has(change)
  }

  prove every step in replayed.steps { to_replay(lines).has(step.change) }
  prove every change in replayed.history.changes {
    any step in replayed.steps { step.kept().has(change) }
  }

  decided = replayed.steps.filter_map(step => step.decision())

  premium = replayed.history.premium()
  Document {
    issued_on: max(today, @issued_on),  // A clock that's been set back can't backdate a document.
    history: replayed.history,
    premium,
    adjustment: premium - @premium,
    entered: request.entered,
    withdrawn: request.withdrawn_from(@history),
    withdrawn_at: request.withdrawn,
    brought_back: in_role(lines, :brought_back),
    taken_out: in_role(lines, :taken_out),
    decisions: decided,
    wording: current_wording,
  }
}

// The entered change has to make sense as it is, and each of the others has to be settled.
spec fn can_issue(history: History, trail: Trail, request: Request, answers: Answers) -> Bool {
  every step in replay(history, request.line_up(history, trail), answers).steps {
    step.verdict is :fits or (step.verdict is :decided(_) and request.entered != step.change)
  }
}

// Whether a document can come straight after `previous`.
pub fn follows(document: Document, previous: Document) -> Bool {
  document.issued_on >= previous.issued_on
    and document.history.terms.continues(previous.history.terms)
    and document.premium == document.history.premium()
    and i128(previous.premium) + document.adjustment == document.premium
}
