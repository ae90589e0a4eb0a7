// What the administrator has to be told before taking a change back, where that doesn't put the
// policy back as it would have been. A warning alters nothing, and isn't saved.
import ./history { Change, History }
import ./request { Request }
import ./trail { Line, Mark, Ruling, Trail, is_undone }

pub type Warning =
  // A decision that was made when the change was entered isn't undone.
  | decision_left(about: Change, stays_out: Bool)
  // A change comes back that a decision put in, though the change that led to that has gone.
  | cause_gone(brought_back: Change, cause: Change)

pub fn warnings_for(request: Request, history: History, trail: Trail) -> List<Warning> {
  require request.is_valid_for(history)
  proved require trail.is_for(history)

  // Whatever a change's decisions did, it doesn't outlast that change without a word.
  spec lines = request.line_up(history, trail)
  claim every ruling in trail.rulings {
    if is_caused_by(ruling, trail, request.withdrawn) {
      every line in lines {
        (if line.mark == ruling.about and line.role is :stays_out {
          result.has(:decision_left(ruling.about.change, true))
        }) and if ruling.put_in.has(line.mark) and line.role is :stays {
          any warning in result { warning is :decision_left(about, _) and about == ruling.about.change }
        }
      }
    }
  }

  // There's a warning just where one is called for.
  claim every warning: Warning {
    result.has(warning) == any ruling in trail.rulings {
      calls_for(ruling, warning, trail, request.withdrawn, lines)
    }
  }

  []
}

spec fn is_caused_by(ruling: Ruling, trail: Trail, withdrawn: Size?) -> Bool {
  withdrawn is some(position) and ruling.cause == trail.present()[position]
}

spec fn calls_for(
  ruling: Ruling,
  warning: Warning,
  trail: Trail,
  withdrawn: Size?,
  lines: [Line],
) -> Bool {
  match warning {
    :decision_left(about, stays_out) => is_caused_by(ruling, trail, withdrawn)
      and not is_undone(ruling, trail, withdrawn)
      and about == ruling.about.change
      and stays_out == every line in lines { line.mark != ruling.about or not line.role.is_in }
    :cause_gone(brought_back, cause) => ruling.cause is some(mark)
      and mark.change == cause
      and (every place in trail.places { place.mark != mark })
      and any line in lines {
        line.role is :brought_back and line.mark.change == brought_back and ruling.put_in.has(line.mark)
      }
  }
}
