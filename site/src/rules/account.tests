import ./clerk { drop, enter, keep, with_changes_in_may }
import ./cover { Cover, Edit }
import ./policy { Policy }
import ./samples { change, city, on }

// Document 5 has every sort of reason. It corrects a cancellation's date, which takes out a
// reinstatement and brings back a deductible, which is then raised and dropped.
fn with_every_reason() -> Policy {
  var policy = with_changes_in_may([:set_deductible(:low), :revalue("Bike", 5)])
  enter(edit policy, on(3, 1), :cancel, answers: [drop, keep])
  enter(edit policy, on(4, 1), :cancel, answers: [drop, keep], in_place_of: 0)
  policy
}

fn is_accounted_for(document: Document) -> Bool {
  earlier = Policy.from_stand_in(with_every_reason().documents[..4]) else panic("it wasn't loaded")
  account_for(document, earlier.latest().history, earlier.trail()) is not none
}

fn with_opening(history: History, opening: Cover) -> History {
  var altered = History(history.terms, opening)
  for it in history.changes { expect altered.push(it) }
  altered
}

test "a document is accounted for as it was issued, and as an older page would have saved it" {
  issued = copy with_every_reason().latest()
  expect issued.brought_back.size == 1 and issued.taken_out.size == 1 and issued.decisions.size == 2
  expect is_accounted_for(issued)
  expect is_accounted_for(Document { ..issued, withdrawn_at: none })
}

test "a document isn't accounted for once any of its reasons has been altered" {
  issued = copy with_every_reason().latest()
  stray = change(on(5, 1), :remove("Bike"))
  [dropped, kept] = issued.decisions else panic("there should be two decisions")
  opening = Cover { ..issued.history.opening(), holder: "Bo" }
  for altered in [
    Document { ..issued, entered: none },
    Document { ..issued, entered: stray },
    Document { ..issued, withdrawn: none },
    Document { ..issued, withdrawn: stray },
    Document { ..issued, withdrawn: stray, withdrawn_at: none },
    Document { ..issued, withdrawn_at: 1 },
    Document { ..issued, withdrawn_at: 99 },
    Document { ..issued, brought_back: [] },
    Document { ..issued, brought_back: [stray] },
    Document { ..issued, taken_out: [] },
    Document { ..issued, taken_out: issued.taken_out + issued.taken_out },
    Document { ..issued, brought_back: [], taken_out: [], withdrawn_at: none },
    Document { ..issued, decisions: [kept] },
    Document { ..issued, decisions: [kept, dropped] },
    Document { ..issued, decisions: [dropped, kept, dropped] },
    Document { ..issued, decisions: [Decision { ..dropped, objection: :no_effect }, kept] },
    Document { ..issued, decisions: [dropped, Decision { ..kept, instead: [] }] },
    Document { ..issued, history: with_opening(issued.history, opening) },
  ] {
    expect not is_accounted_for(altered)
  }
}

test "a move that a cancellation is said to have raised is accounted for only if there was one" {
  for (late, is_sound) in [(Edit.cancel, true), (Edit.remove("Bike"), false)] {
    earlier = with_changes_in_may([:move(city)])
    var other = with_changes_in_may([])
    enter(edit other, on(3, 1), late)
    moved = earlier.latest().history.changes[0]
    decisions: List<Decision> = [
      Decision { change: moved, objection: :policy_canceled, instead: [] },
    ]
    document = Document { ..other.latest(), decisions }
    expect (account_for(document, earlier.latest().history, earlier.trail()) is not none)
      == is_sound
  }
}
