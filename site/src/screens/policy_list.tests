// What a policy's row says about its years, and about renewing.
import test_tabs { BrowserTab, css, open_tab, wait }
import ../testing/fixture { open_with, renewed }
import ../testing/readings { rows }
import ../testing/steps { begin_change, issue, issue_a_renewal }

with test_tabs

const ingrid = 1003

test "a policy's one row has the dates and premium of today's year" {
  tab = open_with(renewed(), "/")
  expect rows(tab, ".policies")[0].ends_with("Oct 1, 2026 – Sep 30, 2027 In force 4 $416.89")
  tab.close()
  wait(214 * 24h)
  expect rows(open_tab("/"), ".policies")
    == ["Ana No. 1001 1 Elm Road Oct 1, 2027 – Sep 30, 2028 In force 4 $458.44"]
}

fn reopen_after(tab: BrowserTab, days: Int) -> BrowserTab {
  tab.close()
  wait(days * 24h)
  open_tab("/")
}

fn ingrids_badges(tab: BrowserTab) -> List<Text> { tab.texts(css("tbody tr:last-child .badge")) }

test "Ingrid is due from May 1 until she's renewed, though she has expired" {
  april_30 = reopen_after(open_tab("/"), 60)
  expect april_30.is_visible("Apr 30, 2027") and ingrids_badges(april_30) == ["In force"]
  may_1 = reopen_after(april_30, 1)
  expect ingrids_badges(may_1) == ["In force", "Renewal due"]
  june_15 = reopen_after(may_1, 45)
  expect ingrids_badges(june_15) == ["Expired", "Renewal due"]
  _ = issue_a_renewal(june_15, ingrid)
  june_15.visit("/")
  expect rows(june_15, ".policies")[2].contains("Jun 1, 2027 – May 31, 2028")
  expect ingrids_badges(june_15) == ["In force"]
}

test "Ingrid isn't due, and can't be renewed, if she's canceled from her last day" {
  tab = open_tab("/")
  begin_change(tab, "Canceled the policy", "2027-05-31", policy: ingrid)
  issue(tab)
  may_1 = reopen_after(tab, 61)
  expect ingrids_badges(may_1) == ["In force"]
  june_15 = reopen_after(may_1, 45)
  expect ingrids_badges(june_15) == ["Canceled"]
  june_15.visit("/policies/{ingrid}/renew")
  expect june_15.has_text(css(".alert"), "canceled on its last day, May 31, 2027")
}

test "the mark that a renewal is due leaves room for the premium, in the tightest table" {
  open_tab("/").close()
  wait(70 * 24h)
  tab = open_tab("/")
  tab.resize(769, 900)
  expect tab.is_visible("Renewal due")
  expect not tab.overflows_horizontally(css("html, div:has(> table), td"))
}
