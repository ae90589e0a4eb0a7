// The replay, a change at a time, with a question for each change that was raised.
import icons { Icon }
import ../parts/edit_icon { EditIcon }
import ../rules/choices { Kinds, choices_for }
import ../rules/history { Change }
import ../rules/replay { Answers, Decision, Step }
import ../rules/terms { Terms }
import ../rules/trail { Line, in_role }
import ../words { Voice }

// How many changes come before the first one that the request touches.
fn count_untouched(lines: [Line]) -> Size {
  shown = lines.filter(line => line.role is not :stays_out)
  shown.find_where(line => line.role is not :stays) else shown.size
}

// The last day whose years have been marked by the time that the replay comes to this step. None is
// marked that began before the first change that the request touches.
fn marked_through(lines: [Line], steps: [Step], position: Size) -> Int {
  if position > count_untouched(lines) { return steps[position - 1].change.effective }
  touched = lines.first_where(line => line.role is not (:stays | :stays_out))
    else panic("the request touches nothing")
  touched.mark.change.effective - 1
}

// A decision that still stands is always shown, even if it would no longer be offered.
fn choices_to_show(step: Step, kinds: Kinds, document: Int) -> List<Decision> {
  var choices = choices_for(step, kinds, document)
  if step.decision() is some(decision) and not choices.has(decision) { choices.push(decision) }
  choices
}

// There's a step for each of the lines that was replayed. `document` is the one being prepared.
pub view Steps(
  document: Int,
  kinds: Kinds,
  voice: Voice,
  terms: Terms,
  lines: List<Line>,
  steps: List<Step>,
  edit answers: Answers,
) {
  live untouched = count_untouched(lines)
  live roles = lines.map(line => line.role).filter(role => role.is_in)

  if @untouched > 0 {
    <p class="muted">
      "{@untouched.with_noun("earlier change is", "earlier changes are")} left alone."
    </p>
  }
  <ol class="changes steps">
    <Leaving changes={in_role(lines, :withdrawn)} label="Withdrawn" voice={voice}/>
    <Leaving changes={in_role(lines, :taken_out)} label="Taken out" voice={voice}/>
    for i, step in steps if i >= @untouched key i {
      role = @roles[i]
      is_entered = role is :entered
      <YearStarts
        terms={terms}
        after={marked_through(lines, steps, i)}
        through={step.change.effective}
      />
      <li class.late={is_entered} class.raised={step.verdict is :raised(_)}>
        <EditIcon what={step.change.what}/>
        <div>
          <strong>{words.describe(step.change.what, voice)}</strong>
          <small>{words.date(step.change.effective)}</small>
          if step.objection() is some(objection) {
            if is_entered {
              <p class="objection" role="alert">{words.explain(objection, step.change)}</p>
            } else {
              <Question
                step={step}
                reason={words.explain(objection, step.change)}
                choices={choices_to_show(step, kinds, document)}
                voice={voice}
                position={i}
                on.decide={@answers[step.id] = value}
              />
            }
          }
        </div>
        match step.verdict {
          :fits if is_entered => <span class="badge entered">"New"</span>
          :fits if role is :brought_back => <span class="badge entered">"Brought back"</span>
          :fits => <span class="badge success">"Replayed"</span>
          :raised(_) if is_entered => <span class="badge danger">"Doesn't fit"</span>
          :raised(_) => <span class="badge danger">"Raised"</span>
          :decided(_) => <span class="badge">"Decided"</span>
        }
      </li>
    }
    <YearStarts
      terms={terms}
      after={marked_through(lines, steps, steps.size)}
      through={terms.latest().last}
    />
  </ol>
}

view YearStarts(terms: Terms, after: Int, through: Int) {
  for i, renewal in terms.renewals if after < renewal.term.first <= through key i {
    <li class="year-start">
      <span class="edit-icon"><Icon name={icons.calendar_plus}/></span>
      <div><b>"{words.year(i + 1)} begins"</b><small>{words.date(renewal.term.first)}</small></div>
    </li>
  }
}

view Leaving(changes: List<Change>, label: Str, voice: Voice) {
  for i, change in changes key i {
    <li>
      <EditIcon what={change.what}/>
      <div>
        <del>{words.describe(change.what, voice)}</del><small>{words.date(change.effective)}</small>
      </div>
      <span class="badge">{label}</span>
    </li>
  }
}

view Question(
  step: Step,
  reason: Text,
  choices: List<Decision>,
  voice: Voice,
  position: Int,
  on.decide: Decision,
) {
  <fieldset class="question">
    <legend>"{reason} What should happen?"</legend>
    for i, choice in choices key i {
      <label>
        <input
          type="radio"
          name="decision-{position}"
          checked={step.decision() == choice}
          on.change={on.decide(choice)}
        />
        {words.offer(choice, voice)}
      </label>
    }
  </fieldset>
}
