// Runs that an earlier version of the page began, and that today's carries on.
import json { Json }
import ../document { Document }
import ../history { History }
import ../rates { Rates }
import ../register { Register }
import ../retrace { retrace }
import ../samples { dollar_a_day }
import ./trial { Trial }
import ./visits { Visit, crowded_run, run_with_moves }

data SavedRegister { policies: List<List<Document>>, rates: Rates }
SavedRegister is Json

// Today's rules can't issue such a document, so it has to be loaded.
fn load_next(edit trial: Trial, document: Document) {
  documents = trial.policy().documents + [document]
  text = json.encode(SavedRegister { policies: [documents], rates: trial.register.rates })
  trial.register = json.decode<Register>(text)
}

// The first version undid no decisions, and didn't say where a withdrawn change stood.
fn visit_the_first_version(edit trial: Trial, visit: Visit) {
  latest = copy trial.policy().latest()
  forgetful = retrace([latest])
  draft = trial.draft(visit, forgetful, undoes: false) else return
  next = latest.next(forgetful.trail, draft.request, draft.answers, trial.today()) catch refusal {
    expect draft.upshot.is_refused and refusal is :senseless
    return
  }

  load_next(edit trial, Document { ..next, withdrawn_at: none })
  trial.expect_issued(draft)
}

// This version raised a move or a new name after a cancellation. Its document is written out from
// the model.
fn visit_the_strict_version(edit trial: Trial, visit: Visit) {
  policy = copy trial.policy()
  request = visit.request_for(policy) else return
  var memory = copy trial.memory
  upshot =
    memory.carry_out(request, visit.picks(), policy.documents.size + 1, true, is_strict: true)
  if upshot.is_refused { return }

  var history = History(policy.terms(), dollar_a_day())
  for change in memory.changes() { expect history.push(change) }
  document = Document {
    issued_on: policy.latest().issued_on,
    history,
    premium: history.premium(),
    adjustment: history.premium() - policy.latest().premium,
    entered: request.entered,
    withdrawn: upshot.withdrawn,
    withdrawn_at: request.withdrawn,
    brought_back: upshot.brought_back,
    taken_out: upshot.taken_out,
    decisions: upshot.questions.map(question => question.answer),
  }

  load_next(edit trial, document)
  trial.memory = memory
}

test "a run that the page's first version began agrees with the model" (seed: u64) {
  set_time_limit(120s)
  var trial = Trial()
  visits = crowded_run(seed, 60)
  for visit in visits[..30] { visit_the_first_version(edit trial, visit) }
  for visit in visits[30..] { trial.visit(visit) }
  trial.finish()
}

test "a run that began while cancellations raised moves agrees with the model" (seed: u64) {
  set_time_limit(120s)
  var trial = Trial()
  visits = run_with_moves(seed, 50)
  for visit in visits[..20] { visit_the_strict_version(edit trial, visit) }
  for visit in visits[20..] { trial.visit(visit) }
  trial.finish()
}
