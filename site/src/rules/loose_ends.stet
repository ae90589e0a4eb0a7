// The loose ends that earlier decisions leave when a change is taken back, so that the policy isn't
// as it would have been without that change.
import ./document { Document }
import ./history { Change, History }
import ./names_now { change_as_named_now, recall }
import ./request { Request }
import ./retrace { Retraced }
import ./trail { Line, Ruling, Trail, in_role, is_undone, to_replay }
import ./warnings { Warning }

// Those of any doubted documents come first. Each item is under the name that it has now.
pub fn loose_ends(documents: [Document], retraced: Retraced, request: Request) -> List<Warning> {
  require documents.size >= 1 and request.is_valid_for(documents[documents.size - 1].history)
  proved require retraced.trail.is_for(documents[documents.size - 1].history)

  (history, trail) = (documents[documents.size - 1].history, retraced.trail)
  warnings_for_doubted(documents, retraced.doubted, request.line_up(history, trail))
    + warnings_by_the_trail(request, history, trail).map(it => recalled(it, documents))
}

// A warning from the trail can be about an item that has gone, and whose name another has had.
fn recalled(warning: Warning, documents: [Document]) -> Warning {
  match warning {
    :decision_left(about, stays_out) => :decision_left(recall(about, documents), stays_out)
    :cause_gone(change, cause) => :cause_gone(change, recall(cause, documents))
    other => other
  }
}

fn warnings_by_the_trail(request: Request, history: History, trail: Trail) -> List<Warning> {
  require request.is_valid_for(history)
  proved require trail.is_for(history)

  // Nothing that a change's decisions left out or put in outlasts that change without a word.
  spec lines = request.line_up(history, trail)
  claim every ruling in trail.rulings {
    about = ruling.about.change
    if is_caused_by(ruling, trail, request.withdrawn) {
      every line in lines {
        match line.role {
          :stays_out if line.mark == ruling.about => result.has(:decision_left(about, true))
          :stays if ruling.put_in.has(line.mark) =>
            result.has(:decision_left(about, true)) or result.has(:decision_left(about, false))
          else => true
        }
      }
    }
  }

  // There's a warning just where one is called for.
  claim every warning: Warning {
    result.has(warning) == any ruling in trail.rulings {
      is_left(ruling, warning, trail, request.withdrawn, lines)
        or has_lost_its_cause(ruling, warning, trail, lines)
    }
  }

  position = request.withdrawn else return []
  lined_up = request.line_up(history, trail)
  decisions_left(trail, position, lined_up) + causes_gone(trail, lined_up)
}

fn decisions_left(trail: Trail, position: Size, lines: [Line]) -> List<Warning> {
  claim every warning: Warning {
    result.has(warning)
      == any ruling in trail.rulings { is_left(ruling, warning, trail, position, lines) }
  }

  (cause, undone) = (trail.present()[position], trail.undone_with(position))
  trail.rulings.filter(ruling => ruling.cause == cause and not undone.has(ruling)).map(ruling => {
    is_in = lines.any(line => line.mark == ruling.about and line.role.is_in)
    Warning.decision_left(ruling.about.change, not is_in)
  })
}

// A cause that a decision has only displaced still has its place, since it may come back too.
fn causes_gone(trail: Trail, lines: [Line]) -> List<Warning> {
  claim every warning: Warning {
    result.has(warning)
      == any ruling in trail.rulings { has_lost_its_cause(ruling, warning, trail, lines) }
  }

  lines.filter(line => line.role is :brought_back).flat_map(line => {
    trail.rulings.filter_map(ruling => {
      cause = try ruling.cause
      if not ruling.put_in.has(line.mark) or trail.places.any(place => place.mark == cause) {
        return none
      }

      Warning.cause_gone(line.mark.change, cause.change)
    })
  })
}

// The trail has no decisions from the first `doubted` documents, so none of those is ever undone.
// They get the same warnings, going by what the documents say.
fn warnings_for_doubted(documents: [Document], doubted: Size, lines: [Line]) -> List<Warning> {
  var found = List<Warning>()
  for i, document in documents[..doubted] {
    if document.decisions.is_empty() { continue }
    later = documents[i + 1..]
    cause = change_as_named_now(document.entered else continue, later)
    for decision in document.decisions {
      about = change_as_named_now(decision.change, later)
      instead = decision.instead.map(change => change_as_named_now(change, later))
      if in_role(lines, :withdrawn).has(cause) {
        found.push(:decision_left(about, not to_replay(lines).has(about)))
      }

      for change in in_role(lines, :brought_back) {
        is_put_in = change != about and instead.has(change)
        if is_put_in and was_withdrawn(cause, documents) { found.push(:cause_gone(change, cause)) }
      }
    }
  }

  found
}

fn was_withdrawn(change: Change, documents: [Document]) -> Bool {
  for i, document in documents {
    if document.withdrawn is some(it) and change_as_named_now(it, documents[i + 1..]) == change {
      return true
    }
  }

  false
}

spec fn is_caused_by(ruling: Ruling, trail: Trail, withdrawn: Size?) -> Bool {
  withdrawn is some(position) and ruling.cause == trail.present()[position]
}

spec fn is_left(
  ruling: Ruling,
  warning: Warning,
  trail: Trail,
  withdrawn: Size?,
  lines: [Line],
) -> Bool {
  warning is :decision_left(about, stays_out)
    and is_caused_by(ruling, trail, withdrawn)
    and not is_undone(ruling, trail, withdrawn)
    and about == ruling.about.change
    and stays_out == every line in lines { line.mark != ruling.about or not line.role.is_in }
}

spec fn has_lost_its_cause(ruling: Ruling, warning: Warning, trail: Trail, lines: [Line]) -> Bool {
  warning is :cause_gone(brought_back, cause)
    and ruling.cause is some(mark)
    and mark.change == cause
    and (every place in trail.places { place.mark != mark })
    and any line in lines {
      line.role is :brought_back
        and line.mark.change == brought_back
        and ruling.put_in.has(line.mark)
    }
}
