// Proves that the page reads back each document that it issues just as it was decided.
import ../account { account_for, are_the_turns_of, is_about, tells_of, was_issued_for }
import ../document { Document }
import ../replay { Answers, has_met, replay }
import ../request { Request }
import ../term { Day }
import ../trail { Trail }

pub proof fn an_issued_document_is_accounted_for(
  previous: Document,
  trail: Trail,
  request: Request,
  answers: Answers,
  today: Day,
  issued: Document,
) {
  require trail.is_for(previous.history)
  require previous.next(trail, request, answers, today) succeeds
    and identical(issued, previous.next(trail, request, answers, today))

  // The account has the very lines that were replayed, and each has the decision that it was given.
  spec lines = request.line_up(previous.history, trail)
  spec steps = replay(previous.history, lines, answers).steps
  claim if account_for(issued, previous.history, trail) returns found {
    tells_of(found, lines, steps)
  }

  spec turns = lines.filter(line => line.role.is_in)
  prove steps.size == turns.size and every i, step in steps { step.change == turns[i].mark.change }
  prove every i, step in steps {
    has_met(step, issued.history, steps[..i].flat_map(it => it.kept()).size)
  }

  prove every line in turns {
    line.role is not :entered or request.entered == line.mark.change
  }

  prove every i, step in steps {
    step.verdict is :fits or (step.verdict is :decided(decision) and is_about(decision, turns[i]))
  }

  prove are_the_turns_of(steps, lines, issued)
  prove was_issued_for(issued, request, previous.history, trail, steps)
}
