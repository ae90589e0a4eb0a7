// What every screen does when its document is to be issued: try it, and say how that went.
import widgets/toasts
import ../desk { Receipt }
import ../forms/typed { Gap }
import ../rules/document { Refusal }
import ../rules/names/refusing_a_fix { FixObstacle }
import ../store/store { Unsaved }
import ../words

// `if_outdated` is said if another tab got there first. That's a notice, since the screen is about
// to show the other tab's work, unless a dialog would cover it.
pub helper issuer(
  if_outdated: Str = "The policy has just been changed in another tab. Check it again.",
  is_in_a_dialog: Bool = false,
) {
  // Why the last try issued nothing, for `IssueProblem` to show beside the button.
  pub var problem: Text? = none

  // It's none if nothing was issued.
  pub fn attempt(issue: fn() -> Receipt fails Unsaved | Refusal | FixObstacle | Gap) -> Receipt? {
    receipt = issue() catch e {
      @problem = match e {
        Unsaved(_) => words.unsaved("This document", "it wasn't issued")
        Gap(gap) => gap.message
        FixObstacle(obstacle) => words.why_not_fixed(obstacle)
        Refusal(_) => if is_in_a_dialog { if_outdated } else { none }
      }

      if @problem is none { toasts.show(if_outdated, kind: :error) }
      return none
    }

    toasts.show(announce(receipt), kind: :success)
    receipt
  }

  pub fn forget_the_problem() { @problem = none }
}

fn announce(receipt: Receipt) -> Text {
  bill = words.bill(receipt.adjustment)
  if receipt.document == 1 {
    "Policy {receipt.policy} opened, with {bill}."
  } else {
    "Document {receipt.document} issued, with {bill}."
  }
}

pub view IssueProblem(problem: Text?) {
  if problem is some(message) { <p class="objection" role="alert">{message}</p> }
}
