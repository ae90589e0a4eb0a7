// The first screen, which says what the page is for and lists what there is to do.
import ../app { Layout }
import ./backups { Backups }
import ./policy_list { PolicyList }
import ./tray { Tray }

view Home() at "/" in Layout {
  <title>"Hindsight"</title>
  <hgroup class="welcome">
    <h1>"She moved in March, and mentions it in June."</h1>
    <p>
      "Hindsight slips a late change beneath the newer ones, replays the rest, and works out the "
      "difference to the cent. Nothing that's been issued is ever rewritten."
    </p>
  </hgroup>
  <Tray/>
  <PolicyList/>
  <Backups/>
}
