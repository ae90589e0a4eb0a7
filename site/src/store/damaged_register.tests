import json
import test_tabs { BrowserTab, css }
import ../saved { Saved }
import ../testing/fixture { changed_twice, open_with_saved }
import ../testing/readings { rows }
import ../testing/steps { choose_backup }

with test_tabs

// One refund is a cent out.
fn damaged() -> Text {
  json.encode(Saved { register: changed_twice() }).replace("-3931", "-3932")
}

test "a damaged register isn't passed off as an empty one" {
  tab = open_with_saved(damaged(), "/")
  expect tab.is_disabled("Download a backup")
  tab.click("Download the damaged register")
  expect tab.downloads()[0].text() == damaged()
  tab.click("Start empty")
  expect tab.texts(css("dialog p")) == [
    "It takes the place of the damaged register, which is erased if there's no room to keep it. Download that first.",
  ]
}

test "starting empty takes a damaged register's place" {
  tab = open_with_saved(damaged(), "/")
  tab.click("Start empty")
  tab.click("Replace the register")
  expect tab.count(css(".alert")) == 0
  tab.reload()
  expect tab.count(css(".alert")) == 0 and tab.is_visible("There are no policies yet.")
}

test "a damaged register that fills most of the storage can be replaced" {
  set_time_limit(120s)
  tab = open_with_saved(damaged() + " ".repeat(3_000_000), "/")

  // Only a replacement may erase it, so other work can't be saved until then.
  tab.click("Rates")
  tab.type("Coast", "170")
  tab.click("Save the rates")
  expect tab.has_text(css(".objection"), "couldn't be saved")
  tab.click("Register")
  expect tab.has_text(css(".alert"), "damaged") and tab.is_disabled("Download a backup")
  tab.click("Download the damaged register")
  expect tab.downloads()[0].text().size > 3_000_000

  tab.click("Reset the examples")
  tab.click("Replace the register")
  expect tab.count(css(".alert")) == 0
  tab.reload()
  expect tab.is_visible("Maya Okafor")
}

test "a damaged register that's been set aside is erased only after a yes" {
  tab = open_with_saved(damaged(), "/")
  expect not tab.is_visible("Erase the damaged register")
  go_on(tab, :examples)
  tab.click("Erase the damaged register")
  tab.press("escape")
  expect tab.stored(:unsent, "hindsight.unread") == damaged()
  tab.click("Erase the damaged register")
  tab.click("Erase it")
  expect tab.stored(:unsent, "hindsight.unread") is none and rows(tab, ".policies").size == 3
  expect not tab.is_visible("Download the damaged register")
}

type WayOn = backup | examples | nothing | new_rates

fn go_on(tab: BrowserTab, way: WayOn) {
  match way {
    :backup => choose_backup(tab, json.encode(Saved { register: changed_twice() }))
    :examples => tab.click("Reset the examples")
    :nothing => tab.click("Start empty")
    :new_rates => {
      tab.click("Rates")
      tab.type("Coast", "170")
      tab.click("Save the rates")
      tab.click("Register")
      return
    }
  }

  tab.click("Replace the register")
}

test "however work goes on after any damage, it's saved, and the damaged text can still be had" {
  set_time_limit(120s)
  way = each(WayOn.backup, :examples, :nothing, :new_rates)
  text = each(damaged(), damaged().first_bytes(500))
  tab = open_with_saved(text, "/")
  go_on(tab, way)
  expect tab.count(css(".alert")) == 0 and tab.is_enabled("Download the damaged register")
  policies = rows(tab, ".policies")
  tab.reload()
  expect tab.count(css(".alert")) == 0 and rows(tab, ".policies") == policies
  tab.click("Download the damaged register")
  expect tab.downloads()[0].text() == text
}
