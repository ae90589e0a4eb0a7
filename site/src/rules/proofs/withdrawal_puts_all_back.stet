// Proves that entering a change and then withdrawing it puts the policy back, whatever was decided.
// Nothing here runs.
import ../account { Outcome, account_for, is_about, is_account }
import ../advance { comes_after, place_after }
import ../cover { Cover, Edit }
import ../document { Document }
import ../history { Change, History }
import ../policy { Policy }
import ../replay { Answers, Replay, has_met, is_fair, replay }
import ../request { Request, obeys_the_undoing }
import ../term { Day }
import ../trail {
  Line, Mark, Place, Ruling, Trail, have_own_ids, in_role, is_lined_up, is_undone, to_replay,
  were_in,
}
import ./issued_documents_read_back { an_issued_document_is_accounted_for }

part withdrawal_lemmas

// `after` is `before` with one more document, which entered a change and gave any answers at all.
pub proof fn withdrawing_a_new_change_puts_the_policy_back(
  before: Policy,
  after: Policy,
  entered: Change,
  answers: Answers,
  today: Day,
  position: Size,
  later_answers: Answers,
) {
  require before.retraced() returns _ and after.retraced() returns _

  spec (was, issued) = (before.latest(), after.latest())
  spec (trail, next) = (before.retraced().trail, after.retraced().trail)

  require was.next(trail, Request { entered }, answers, today) succeeds
  require identical(
    after.documents,
    before.documents + [was.next(trail, Request { entered }, answers, today)],
  )
  require account_for(issued, was.history, trail) returns _

  // The change is there to be withdrawn.
  spec mark = Mark { id: trail.next_id, change: entered }
  claim next.present().has(mark)

  // Withdrawing it raises nothing, and leaves the same changes and the same cover as there were.
  spec withdrawal = Request { withdrawn: position }
  claim if next.present().get(position) == mark {
    if withdrawal.line_up(issued.history, next) returns lines {
      if replay(issued.history, lines, later_answers) returns again {
        is_as_it_was(again, was.history)
      }
    }
  }

  prove identical(after.documents[..after.documents.size - 1], before.documents)
  an_issued_document_is_accounted_for(was, trail, Request { entered }, answers, today, issued)
  outcomes = account_for(issued, was.history, trail) else return
  prove issued.fix is none and not issued.renews(was.history)
  prove comes_after(next, trail, outcomes)
  an_entry_is_lined_up(mark, was.history, trail, outcomes.map(it => it.line))
  decisions_are_about_their_lines(outcomes, issued, was.history)
  the_entered_change_is_present(mark, outcomes, trail, next)
  if next.present().get(position) != mark { return }

  if withdrawal.line_up(issued.history, next) returns lines {
    a_withdrawal_is_lined_up(mark, issued.history, next, position, lines)
    the_old_changes_are_lined_up(mark, outcomes, trail, next, position, lines)
    if replay(issued.history, lines, later_answers) returns again {
      a_history_replays_cleanly(was.history, again, later_answers, was.history.changes.size)
    }
  }
}

pub spec fn is_as_it_was(again: Replay, history: History) -> Bool {
  again.history == history and every step in again.steps { step.verdict is :fits }
}
