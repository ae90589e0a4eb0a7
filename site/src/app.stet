// Hindsight, an insurance register for changes that are reported late. This file has the frame that
// every screen is drawn in.
import calls { CallError }
import icons { Icon }
import router
import widgets/dialog
import widgets/toasts
import ./calendar
import ./parts/missing { Missing }
import ./screens/change_screen
import ./screens/correction_screens
import ./screens/document_screen
import ./screens/home
import ./screens/new_policy_screen
import ./screens/policy_screen
import ./screens/rates_screen
import ./screens/renewal_screen
import ./store/set_aside
import ./store/store
import ./words

claim before store.replace_everything(_, _) { dialog.confirm returned true }
claim before set_aside.erase() { dialog.confirm returned true }

// The page never says that something was issued or saved, unless the browser has just stored it.
claim before toasts.show(_, kind, _) {
  kind is not :success or Storage.set_if_unchanged returned true
}

pub view Layout(children: view()) {
  <div class="shell">
    <header>
      <a class="brand" href="/"><Icon name={icons.history}/>"Hindsight"</a>
      <nav>
        <a href="/" aria-current={if router.segments().first() != "rates" { "page" }}>
          <Icon name={icons.folder_open}/>
          "Register"
        </a>
        <a href="/rates" aria-current={if router.segments().first() == "rates" { "page" }}>
          <Icon name={icons.percent}/>
          "Rates"
        </a>
      </nav>
      <div class="row muted">{words.date(calendar.today)}</div>
    </header>
    <main class="flow">
      <StorageProblem/>
      children()
    </main>
    <toasts.ToastList class="notices"/>
    <dialog.ConfirmDialog/>
  </div>
}

view StorageProblem() {
  if store.is_unsaved {
    <p class="alert danger" role="alert">
      "This browser couldn't save the register, so your latest work will go when this tab is closed or reloaded. Download a backup first."
    </p>
  } else if store.is_damaged {
    <p class="alert danger" role="alert">
      "The saved register is damaged or doesn't add up, so it hasn't been loaded."
    </p>
  }
}

view Elsewhere(error: CallError) at else in Layout {
  if error.kind is :not_found { <Missing what="page"/> } else { <h1>{error.message}</h1> }
}
