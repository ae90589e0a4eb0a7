// Taking the register out of this browser, and putting another in its place.
import browser
import icons { Icon }
import json
import time
import uploads
import widgets/dialog
import widgets/toasts
import ../calendar
import ../desk
import ../examples { examples }
import ../rules/register { Register }
import ../saved { Saved }
import ../store/set_aside
import ../store/store

fn download(text: Str, name: Str) {
  Files.download(File([text], "{name}-{time.Date.from_day_number(calendar.today)}.json"))
}

fn restore(file: File) {
  text = await Files.read_text(file)
  backup = json.try_decode<Saved>(text else "") else {
    toasts.show("That file isn't a backup, or its figures don't add up.", kind: :error)
    return
  }

  await offer_to_replace("Restore this backup?", backup)
}

fn offer_to_replace(question: Str, replacement: Saved) {
  seen = copy desk.register
  lost = seen.count_documents_missing_from(replacement.register)
  erased = lost.with_noun("document", "documents")
  detail = if not store.is_damaged {
    "It takes the place of this register and its rates, which erases {erased}."
  } else {
    also = if lost > 0 { " It also erases {erased} that couldn't be saved." } else { "" }
    "It takes the place of the damaged register, which is erased if there's no room to keep it. Download that first.{also}"
  }

  is_agreed = await dialog.confirm(
    question,
    detail: detail,
    accept: "Replace the register",
    is_destructive: true,
  )

  if is_agreed and not store.replace_everything(seen, replacement) {
    toasts.show(
      "The register has just been changed in another tab, so it wasn't replaced.",
      kind: :error,
    )
  }
}

pub view Backups() {
  var chosen: File? = none

  // The button replaces its file field after each choice, which would take with it any question
  // that its handler had asked. So the asking is done here.
  task restore_the_chosen_file {
    run while @chosen is not none

    if @chosen is some(file) { await restore(file) }
    @chosen = none
  }

  <footer class="backups">
    <p class="muted">"The register is kept only in this browser."</p>
    <button
      class="ghost"
      disabled={store.is_damaged and not store.is_unsaved}
      on.click={download(json.encode(store.contents), "hindsight")}
    >
      <Icon name={icons.download}/>"Download a backup"
    </button>
    <uploads.FileButton
      class="ghost"
      accept=".json"
      multiple={false}
      on.files={@chosen = value.first()}
    >
      <Icon name={icons.upload}/>
      "Restore one"
    </uploads.FileButton>
    <button
      class="ghost"
      on.click={await offer_to_replace("Start again with the examples?", examples(calendar.today))}
    >
      <Icon name={icons.rotate_ccw}/>
      "Reset the examples"
    </button>
    <button
      class="ghost"
      on.click={await offer_to_replace("Start with no policies?", Saved { register: Register() })}
    >
      <Icon name={icons.trash_2}/>
      "Start empty"
    </button>
    <DamagedRegister/>
  </footer>
}

view DamagedRegister() {
  var damaged = store.damaged_text()

  task follow_the_damage {
    restart on store.is_damaged

    @damaged = store.damaged_text()
  }

  fn offer_to_erase() {
    if await dialog.confirm(
      "Erase the damaged register?",
      accept: "Erase it",
      is_destructive: true,
    ) {
      set_aside.erase()
      @damaged = store.damaged_text()
    }
  }

  if @damaged is some(text) {
    <button class="ghost" on.click={download(text, "hindsight-damaged")}>
      <Icon name={icons.download}/>"Download the damaged register"
    </button>
    if not store.is_damaged {
      <button class="ghost" on.click={await offer_to_erase()}>
        <Icon name={icons.trash_2}/>"Erase the damaged register"
      </button>
    }
  }
}
