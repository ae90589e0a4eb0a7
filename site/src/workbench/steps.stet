// The replay, a change at a time, with a question for each change that was raised.
import ../parts/edit_icon { EditIcon }
import ../rules/policy { Policy }
import ../rules/replay { Decision, Step }
import ../rules/request { Request }
import ../words

// How many changes come before the first one that the request touches.
fn count_untouched(steps: [Step], request: Request) -> Size {
  entered = steps.find_where(step => request.entered == step.change) else steps.size
  min(entered, request.withdrawn else steps.size)
}

// A decision that still stands is always shown, even if it would no longer be offered.
fn choices_to_show(step: Step, policy: Policy) -> List<Decision> {
  var choices = policy.choices_for(step)
  if step.decision() is some(decision) and not choices.has(decision) { choices.push(decision) }
  choices
}

pub view Steps(policy: Policy, request: Request, steps: List<Step>, on.decide: Decision) {
  live untouched = count_untouched(steps, request)

  if @untouched > 0 {
    <p class="muted">
      "{@untouched.with_noun("earlier change is", "earlier changes are")} left alone."
    </p>
  }
  <ol class="changes steps">
    if request.withdrawn_from(policy.latest().history) is some(change) {
      <li>
        <EditIcon what={change.what}/>
        <div>
          <del>{words.describe(change.what)}</del><small>{words.date(change.effective)}</small>
        </div>
        <span class="badge">"Withdrawn"</span>
      </li>
    }
    for i, step in steps if i >= @untouched key i {
      is_entered = request.entered == step.change
      <li class.late={is_entered} class.raised={step.verdict is :raised(_)}>
        <EditIcon what={step.change.what}/>
        <div>
          <strong>{words.describe(step.change.what)}</strong>
          <small>{words.date(step.change.effective)}</small>
          if step.objection() is some(objection) {
            if is_entered {
              <p class="objection" role="alert">{words.explain(objection, step.change)}</p>
            } else {
              <Question
                step={step}
                reason={words.explain(objection, step.change)}
                choices={choices_to_show(step, policy)}
                position={i}
                on.decide={on.decide(value)}
              />
            }
          }
        </div>
        match step.verdict {
          :fits if is_entered => <span class="badge entered">"New"</span>
          :fits => <span class="badge success">"Replayed"</span>
          :raised(_) if is_entered => <span class="badge danger">"Doesn't fit"</span>
          :raised(_) => <span class="badge danger">"Raised"</span>
          :decided(_) => <span class="badge">"Decided"</span>
        }
      </li>
    }
  </ol>
}

view Question(
  step: Step,
  reason: Text,
  choices: List<Decision>,
  position: Int,
  on.decide: Decision,
) {
  <fieldset class="question">
    <legend>"{reason} What should happen?"</legend>
    for i, choice in choices key i {
      <label>
        <input
          type="radio"
          name="decision-{position}"
          checked={step.decision() == choice}
          on.change={on.decide(choice)}
        />
        {words.offer(choice)}
      </label>
    }
  </fieldset>
}
