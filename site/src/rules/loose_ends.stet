// The loose ends that earlier decisions leave when a change is taken back, so that the policy isn't
// as it would have been without that change.
import ./document { Document }
import ./history { Change, History }
import ./names/under_todays_names { change_as_named_now, recall }
import ./replay { Decision }
import ./request { Request }
import ./retrace { Retraced }
import ./trail { Line, Mark, Ruling, Trail, is_undone }
import ./warnings { Warning }

// Those of any doubted documents come first. Each item is under the name that it has now.
pub fn loose_ends(documents: [Document], retraced: Retraced, request: Request) -> List<Warning> {
  require documents.size >= 1 and request.is_valid_for(documents[documents.size - 1].history)
  proved require retraced.trail.is_for(documents[documents.size - 1].history)

  (history, trail) = (documents[documents.size - 1].history, retraced.trail)
  left_by_doubted(documents, retraced.doubted, request.line_up(history, trail))
    + left_by_the_trail(request, history, trail).map(it => recalled(it, documents))
}

// The rule itself. `standing` are decisions that the lines don't undo, and `is_gone` says whether
// one's cause was withdrawn or corrected in an earlier document.
fn left_by(
  standing: [Ruling],
  withdrawn: Mark,
  lines: [Line],
  is_gone: pure fn(Mark) -> Bool,
) -> List<Warning> {
  decisions_left(standing, withdrawn, lines) + causes_gone(standing, lines, is_gone)
}

fn decisions_left(standing: [Ruling], withdrawn: Mark, lines: [Line]) -> List<Warning> {
  claim every warning: Warning {
    result.has(warning) == any ruling in standing {
      ruling.cause == withdrawn and says_it_is_left(warning, ruling, lines)
    }
  }

  standing.filter(ruling => ruling.cause == withdrawn).map(ruling => {
    is_in = lines.any(line => line.mark == ruling.about and line.role.is_in)
    Warning.decision_left(ruling.about.change, not is_in)
  })
}

fn causes_gone(standing: [Ruling], lines: [Line], is_gone: pure fn(Mark) -> Bool) -> List<Warning> {
  claim every warning: Warning {
    result.has(warning) == any ruling in standing {
      ruling.cause is some(cause) and is_gone(cause) and says_what_returns(warning, ruling, lines)
    }
  }

  lines.filter(line => line.role is :brought_back).flat_map(line => {
    standing.filter_map(ruling => {
      cause = try ruling.cause
      if not (ruling.put_in.has(line.mark) and is_gone(cause)) { return none }
      Warning.cause_gone(line.mark.change, cause.change)
    })
  })
}

fn left_by_the_trail(request: Request, history: History, trail: Trail) -> List<Warning> {
  require request.is_valid_for(history)
  proved require trail.is_for(history)

  // Nothing that a change's decisions left out or put in outlasts that change without a word.
  spec lines = request.line_up(history, trail)
  claim every ruling in trail.rulings {
    about = ruling.about.change
    if is_caused_by(ruling, trail, request.withdrawn) {
      every line in lines {
        match line.role {
          :stays_out if line.mark == ruling.about => result.has(:decision_left(about, true))
          :stays if ruling.put_in.has(line.mark) =>
            result.has(:decision_left(about, true)) or result.has(:decision_left(about, false))
          else => true
        }
      }
    }
  }

  // There's a warning just where one is called for.
  claim every warning: Warning {
    result.has(warning) == any ruling in trail.rulings {
      is_left(ruling, warning, trail, request.withdrawn, lines)
        or has_lost_its_cause(ruling, warning, trail, lines)
    }
  }

  position = request.withdrawn else return []
  undone = trail.undone_with(position)
  standing = trail.rulings.filter(ruling => not undone.has(ruling))

  // A cause that a decision has only displaced still has its place, since it may come back too.
  left_by(standing, trail.present()[position], request.line_up(history, trail), cause => {
    not trail.places.any(place => place.mark == cause)
  })
}

// A warning from the trail can be about an item that has gone, and whose name another has had.
fn recalled(warning: Warning, documents: [Document]) -> Warning {
  match warning {
    :decision_left(about, stays_out) => :decision_left(recall(about, documents), stays_out)
    :cause_gone(change, cause) => :cause_gone(change, recall(cause, documents))
    other => other
  }
}

// The trail has no decisions from the first `doubted` documents, so none of those is ever undone.
// Each is read from its document, and put to the same rule.
fn left_by_doubted(documents: [Document], doubted: Size, lines: [Line]) -> List<Warning> {
  withdrawn = lines.first_where(line => line.role is :withdrawn)?.mark else return []
  replayed = lines.filter(line => line.role.is_in).map(line => line.mark)
  var found = List<Warning>()
  for i, document in documents[..doubted] {
    if document.decisions.is_empty() { continue }
    later = documents[i + 1..]
    cause = mark_among([withdrawn], change_as_named_now(document.entered else continue, later))
    for decision in document.decisions {
      ruling = ruling_from(decision, cause, later, replayed)
      found += left_by([ruling], withdrawn, lines, it => was_withdrawn(it.change, documents))
    }
  }

  found
}

// A document gives its changes no ids, so they're matched with the replayed ones by what they say.
fn ruling_from(decision: Decision, cause: Mark, later: [Document], replayed: [Mark]) -> Ruling {
  about = change_as_named_now(decision.change, later)
  instead = decision.instead.map(change => change_as_named_now(change, later))
  Ruling {
    cause,
    about: mark_among(replayed, about),
    is_kept: instead.has(about),
    put_in: replayed.filter(mark => mark.change != about and instead.has(mark.change)),
  }
}

// If it's none of these, it gets an id that no line has.
fn mark_among(marks: [Mark], change: Change) -> Mark {
  marks.first_where(mark => mark.change == change) else Mark { id: -1, change }
}

fn was_withdrawn(change: Change, documents: [Document]) -> Bool {
  for i, document in documents {
    if document.withdrawn is some(it) and change_as_named_now(it, documents[i + 1..]) == change {
      return true
    }
  }

  false
}

spec fn is_caused_by(ruling: Ruling, trail: Trail, withdrawn: Size?) -> Bool {
  withdrawn is some(position) and ruling.cause == trail.present()[position]
}

spec fn is_left(
  ruling: Ruling,
  warning: Warning,
  trail: Trail,
  withdrawn: Size?,
  lines: [Line],
) -> Bool {
  is_caused_by(ruling, trail, withdrawn)
    and not is_undone(ruling, trail, withdrawn)
    and says_it_is_left(warning, ruling, lines)
}

spec fn says_it_is_left(warning: Warning, ruling: Ruling, lines: [Line]) -> Bool {
  warning is :decision_left(about, stays_out)
    and about == ruling.about.change
    and stays_out == every line in lines { line.mark != ruling.about or not line.role.is_in }
}

spec fn has_lost_its_cause(ruling: Ruling, warning: Warning, trail: Trail, lines: [Line]) -> Bool {
  ruling.cause is some(cause)
    and (every place in trail.places { place.mark != cause })
    and says_what_returns(warning, ruling, lines)
}

spec fn says_what_returns(warning: Warning, ruling: Ruling, lines: [Line]) -> Bool {
  warning is :cause_gone(brought_back, cause)
    and ruling.cause?.change == cause
    and any line in lines {
      line.role is :brought_back
        and line.mark.change == brought_back
        and ruling.put_in.has(line.mark)
    }
}
