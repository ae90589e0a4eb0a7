// Picking one of a year's items, and fixing its name.
import icons { Icon }
import widgets/dialog
import widgets/toasts
import ../desk { Unsaved }
import ../forms/typed { Gap, read_name }
import ../rules/cover { Name }
import ../rules/document { Refusal }
import ../rules/dropped { fitting_again }
import ../rules/fixing { FixObstacle, obstacle_to_fixing }
import ../rules/name_fix { NameFix }
import ../rules/policy { Policy }
import ../words { Voice }

// A dropped change can be about a withdrawn item, and fit again once a fix takes or frees its name.
fn cautions_for(policy: Policy, wrong: Name, typed: Str) -> List<Text> {
  fix = NameFix { wrong, right: read_name(typed, "the item's name") catch _ { return [] } }
  history = policy.latest().history
  if not history.admits(fix) { return [] }
  fitting = fitting_again(policy.documents, policy.latest().fixing(fix, desk.today))

  // The trail is slow to work out, so that's left until there's something to say.
  if fitting.is_empty() or obstacle_to_fixing(history, policy.trail(), fix) is not none {
    return []
  }

  words.warn_of_fitting(fitting, Voice.current(history))
}

// An item is picked by its place among `names`, which a fix doesn't alter.
pub view NameFixer(number: Int, policy: Policy, names: List<Text>) {
  var picked: Size = 0
  var fixing: Text? = none

  // Another tab may have left the year with fewer items.
  live place: Size = if @picked < names.size { @picked } else { 0 }

  if not names.is_empty() {
    <div class="name-fixer screen-only">
      <label>
        "Item"
        <select value={@place} on.change={@picked = value}>
          for i, name in names key i { <option value="{i}">{name}</option> }
        </select>
      </label>
      <button on.click={@fixing = names[@place]}>
        <Icon name={icons.spell_check}/>"Fix the name"
      </button>
    </div>
  }
  if @fixing is some(wrong) {
    <FixDialog number={number} policy={policy} wrong={wrong} on.close={@fixing = none}/>
  }
}

view FixDialog(number: Int, policy: Policy, wrong: Name, on.close) {
  // After another tab has changed the policy, this name may be some other item's.
  var seen = policy
  var typed: Text = wrong
  var problem: Text? = none

  live cautions = cautions_for(@seen, wrong, @typed)

  fn confirm() {
    desk.fix_name(number, @seen, NameFix {
      wrong,
      right: read_name(@typed, "the item's name"),
    }) catch e {
      @problem = match e {
        Gap(gap) => gap.message
        FixObstacle(obstacle) => words.why_not_fixed(obstacle)
        Refusal(_) => "The policy has just been changed in another tab. Go back and check it again."
        Unsaved(_) => words.not_issued()
      }

      return
    }

    toasts.show("Document {@seen.documents.size + 1} issued, with {words.bill(0)}.", kind: :success)
    on.close()
  }

  <dialog.Dialog class="fix-dialog" aria-label="Fix the name of {wrong}" on.close={on.close()}>
    <h2>"Fix the name of {wrong}"</h2>
    <form on.submit={confirm()}>
      <label>
        "Item's name"
        <input autocomplete="off" autofocus value={edit @typed} on.input={@problem = none}/>
      </label>
      if @problem is some(message) { <p class="objection" role="alert">{message}</p> }
      for i, caution in @cautions key i { <p class="alert warning" role="status">{caution}</p> }
      <p class="muted">
        "It's free, and holds for every day of every year. Document {@seen.documents.size + 1} will be a revised schedule with the right name, and the earlier ones are kept as they are."
      </p>
      <footer>
        <button type="button" on.click={on.close()}>"Go back"</button>
        <button class="primary">"Confirm"</button>
      </footer>
    </form>
  </dialog.Dialog>
}
