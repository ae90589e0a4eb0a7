// All that a draft is warned of, in the order that it's shown. A warning doesn't stop the document,
// alters no figure and isn't saved. A new policy and a renewal have none.
import ./document { Document }
import ./dropped { fitting_again }
import ./history { Change }
import ./loose_ends { loose_ends }
import ./names/applying_a_fix { NameFix }
import ./names/refusing_a_fix { obstacle_to_fixing }
import ./policy { Policy }
import ./request { Request }
import ./retrace { Retraced }
import ./term { Day }

pub type Warning =
  // This document was edited by hand, so no decision up to it is undone.
  | doubted(document: Size)
  // A decision that was made when the change was entered isn't undone.
  | decision_left(about: Change, stays_out: Bool)
  // A change comes back that a decision put in, though the change that led to that has gone.
  | cause_gone(brought_back: Change, cause: Change)
  // A change that was dropped could be entered after the draft, and couldn't before.
  | fits_again(dropped: Change)

// `draft` is the request's document, which there isn't until its questions are settled.
pub fn warnings_for(
  policy: Policy,
  retraced: Retraced,
  request: Request,
  draft: read Document?,
) -> List<Warning> {
  require request.is_valid_for(policy.latest().history)
  proved require retraced.trail.is_for(policy.latest().history)

  // Nothing that's found goes unsaid, and nothing else is said.
  claim every warning: Warning {
    result.has(warning)
      == ((request.withdrawn is not none
          and (loose_ends(policy.documents, retraced, request).has(warning)
            or (retraced.doubted > 0 and warning == :doubted(retraced.doubted))))
        or (draft is some(document) and is_of_fitting(warning, policy, document)))
  }

  var warnings = List<Warning>()
  if request.withdrawn is not none {
    if retraced.doubted > 0 { warnings.push(:doubted(retraced.doubted)) }
    warnings += loose_ends(policy.documents, retraced, request)
  }

  if draft is some(document) { warnings += warn_of_fitting(policy, document) }
  warnings
}

// A dropped change can be about a withdrawn item, and fit again once a fix takes or frees its name.
// A fix that would be refused has no warning.
pub fn warnings_for_a_fix(policy: Policy, fix: NameFix, today: Day) -> List<Warning> {
  history = policy.latest().history
  if not history.admits(fix) { return [] }
  warnings = warn_of_fitting(policy, policy.latest().fixing(fix, today))

  // The trail is slow to work out, so that's left until there's something to say.
  if warnings.is_empty() or obstacle_to_fixing(history, policy.trail(), fix) is not none {
    return []
  }

  warnings
}

fn warn_of_fitting(policy: Policy, draft: Document) -> List<Warning> {
  claim every warning: Warning { result.has(warning) == is_of_fitting(warning, policy, draft) }

  fitting_again(policy.documents, draft)
    .sorted_by(change => change.effective)
    .map(change => Warning.fits_again(change))
}

spec fn is_of_fitting(warning: Warning, policy: Policy, draft: Document) -> Bool {
  warning is :fits_again(change) and fitting_again(policy.documents, draft).has(change)
}
