// Picking one of a year's items, and fixing its name.
import icons { Icon }
import widgets/dialog
import ../calendar
import ../desk
import ../forms/typed { read_name }
import ../parts/issuer { IssueProblem, issuer }
import ../parts/warning_list { WarningList }
import ../rules/cover { Name }
import ../rules/names/applying_a_fix { NameFix }
import ../rules/policy { Policy }
import ../rules/warnings { warnings_for_a_fix }
import ../words { Voice }

// An item is picked by its place among `names`, which a fix doesn't alter.
pub view NameFixer(number: Int, policy: Policy, names: List<Text>) {
  var picked: Size = 0
  var fixing: Text? = none

  // Another tab may have left the year with fewer items.
  live place: Size = if @picked < names.size { @picked } else { 0 }

  if not names.is_empty() {
    <div class="name-fixer screen-only">
      <label>
        "Item"
        <select value={@place} on.change={@picked = value}>
          for i, name in names key i { <option value="{i}">{name}</option> }
        </select>
      </label>
      <button on.click={@fixing = names[@place]}>
        <Icon name={icons.spell_check}/>"Fix the name"
      </button>
    </div>
  }
  if @fixing is some(wrong) {
    <FixDialog number={number} policy={policy} wrong={wrong} on.close={@fixing = none}/>
  }
}

fn read_fix(wrong: Name, typed: Str) -> NameFix {
  NameFix { wrong, right: read_name(typed, "the item's name") }
}

view FixDialog(number: Int, policy: Policy, wrong: Name, on.close) {
  // After another tab has changed the policy, this name may be some other item's.
  var seen = policy
  var typed: Text = wrong

  live fix = read_fix(wrong, @typed) catch _ { none }
  live warnings = @fix.map(it => warnings_for_a_fix(@seen, it, calendar.today)) else []
  live issuing = issuer(
    if_outdated: "The policy has just been changed in another tab. Go back and check it again.",
    is_in_a_dialog: true,
  )

  fn confirm() {
    if @issuing.attempt(() => desk.fix_name(number, @seen, read_fix(wrong, @typed))) is not none {
      on.close()
    }
  }

  <dialog.Dialog class="fix-dialog" aria-label="Fix the name of {wrong}" on.close={on.close()}>
    <h2>"Fix the name of {wrong}"</h2>
    <form on.submit={confirm()}>
      <label>
        "Item's name"
        <input
          autocomplete="off"
          autofocus
          value={edit @typed}
          on.input={@issuing.forget_the_problem()}
        />
      </label>
      <IssueProblem problem={@issuing.problem}/>
      <WarningList warnings={@warnings} voice={Voice.current(@seen.latest().history)}/>
      <p class="muted">
        "It's free, and holds for every day of every year. Document {@seen.documents.size + 1} will be a revised schedule with the right name, and the earlier ones are kept as they are."
      </p>
      <footer>
        <button type="button" on.click={on.close()}>"Go back"</button>
        <button class="primary">"Confirm"</button>
      </footer>
    </form>
  </dialog.Dialog>
}
