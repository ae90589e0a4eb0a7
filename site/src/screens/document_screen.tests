import test_tabs { css, open_tab }
import ../testing/fixture {
  changed_twice, enter, moved_late, open_with, renewed, renewed_and_moved,
}
import ../testing/readings { rows }

with test_tabs

test "the charges and refunds are listed, and total the premium" {
  tab = open_with(moved_late(), "/policies/1001")
  expect rows(tab, ".ledger") == [
    "1. Policy opened Oct 1, 2026 Superseded +$365.00 $365.00",
    "2. Bike revalued to $3,825, from Dec 1, 2026 Dec 1, 2026 Superseded +$91.20 $456.20",
    "3. Deductible set to $1,000, from Jan 1, 2027 Jan 1, 2027 Superseded −$39.31 $416.89",
    "4. Moved to 9 Market Street, City center, from Nov 1, 2026 Feb 10, 2027 Current +$140.99 $557.88",
  ]

  expect tab.texts(css(".totals dd")) == ["$597.19", "$39.31", "$557.88"]
}

test "a document shows its working, by period and by day" {
  tab = open_with(moved_late(), "/policies/1001/documents/4")
  expect tab.texts(css(".reasons li"))
    == ["Entered: Moved to 9 Market Street, City center, from Nov 1, 2026."]
  expect tab.texts(css(".paper > p"))[0]
    == "Ana 9 Market Street Policy year: Oct 1, 2026 – Sep 30, 2027"
  expect tab.texts(css(".schedule dd")) == ["$208.50 a year", "$120.00 a year", "$36.50 a year"]
  expect tab.texts(css(".history dd")) == ["Nov 1, 2026", "Dec 1, 2026", "Jan 1, 2027"]
  expect rows(tab, ".periods") == [
    "Oct 1, 2026 – Oct 31, 2026 31 $365.00 $365.00 $0.00",
    "Nov 1, 2026 – Nov 30, 2026 30 $365.00 $496.40 +$10.80",
    "Dec 1, 2026 – Dec 31, 2026 31 $474.50 $649.70 +$14.88",
    "Jan 1, 2027 – Sep 30, 2027 273 $421.94 $576.11 +$115.31",
  ]

  expect tab.texts(css(".settlement dd")) == ["$557.88", "$416.89", "$140.99"]
  expect rows(tab, ".days")[0] == "Nov 1, 2026 $1.00 $1.36 +$0.36"
  expect tab.texts(css(".days-total")) == ["Over 334 days: +$140.99"]
}

test "a document that's been superseded says so, and reads just as it did" {
  tab = open_with(changed_twice(), "/policies/1001/documents/3")
  as_issued = tab.texts(css(".paper"))
  expect tab.texts(css(".settlement .total")) == ["Refund $39.31"]
  expect tab.count(css(".superseded")) == 0

  later = open_with(moved_late(), "/policies/1001/documents/3")
  expect later.texts(css(".paper")) == as_issued
  expect later.has_text(css(".superseded"), "by document 4 on Feb 10, 2027")
}

test "there's no document before the first or after the last" {
  for number in [0, 4] {
    tab = open_with(changed_twice(), "/policies/1001/documents/{number}")
    expect tab.is_visible("There's no such document.")
  }
}

test "a document's periods can be read in full on a phone and on a desktop" {
  tab = open_tab("/policies/1001/enter?from_report=true")
  tab.click("Issue document 4")
  for width in [390, 1280, 1920] {
    tab.resize(width, 900)
    tab.visit("/policies/1001/documents/4")
    expect tab.texts(css(".periods td:first-child")) == [
      "Sep 1, 2026 – Nov 13, 2026",
      "Nov 14, 2026 – Dec 11, 2026",
      "Dec 12, 2026 – Jan 19, 2027",
      "Jan 20, 2027 – Aug 31, 2027",
    ]

    expect not tab.overflows_horizontally(css(".periods, .periods td"))
  }
}

test "a renewal's document has only its new year, names its rates, and supersedes nothing" {
  tab = open_with(renewed(), "/policies/1001/documents/4")
  expect tab.texts(css(".paper :is(h1, h2)"))
    == ["Renewal schedule", "Year 2: Oct 1, 2027 – Sep 30, 2028", "In all"]
  expect tab.texts(css(".renewal"))
    == ["Renewed at new rates (differing from those the policy opened with: the fee at $73.00)."]
  expect rows(tab, ".periods") == ["Oct 1, 2027 – Sep 30, 2028 366 $0.00 $458.44 +$458.44"]
  expect tab.texts(css(".net")) == ["Year 2 +$458.44 Net charge $458.44"]

  tab.visit("/policies/1001/documents/3")
  expect tab.count(css(".superseded, .partly-current")) == 0
}

test "a document gives each year that it covers, and then one net figure" {
  tab = open_with(renewed_and_moved(), "/policies/1001/documents/5")
  expect tab.texts(css(".paper > p"))[0].ends_with("Policy years: Oct 1, 2026 – Sep 30, 2028")
  expect tab.is_visible("Why this supersedes documents 3 and 4")
  expect tab.texts(css(".year > p:not(.renewal)")) == [
    "At 1 Elm Road, Suburbs, with a deductible of $500.",
    "At 9 Market Street, City center, with a deductible of $1,000.",
  ]

  expect tab.texts(css(".history dd")) == ["Nov 1, 2026", "Dec 1, 2026", "Jan 1, 2027"]
  expect rows(tab, ".periods")[4..] == ["Oct 1, 2027 – Sep 30, 2028 366 $458.44 $612.61 +$154.17"]
  expect tab.texts(css(".for-year dd"))
    == ["$557.88", "$416.89", "+$140.99", "$612.61", "$458.44", "+$154.17"]
  expect tab.texts(css(".net")) == ["Year 1 +$140.99 Year 2 +$154.17 Net charge $295.16"]
  expect tab.texts(css(".days-total")) == ["Over 334 days: +$140.99", "Over 366 days: +$154.17"]
}

test "a document is marked superseded only once it's the last for no year" {
  var register = renewed_and_moved()
  enter(edit register, "2027-10-01", :cancel, "2027-02-20")
  tab = open_with(register, "/policies/1001")
  expect tab.texts(css(".ledger .badge"))[3..]
    == ["Superseded", "Current for year 1", "Current for year 2"]
  tab.visit("/policies/1001/documents/5")
  expect tab.count(css(".superseded")) == 0
    and tab.texts(css(".partly-current")) == [
      "This is still current for year 1. The rest of it was superseded by document 6 on Feb 20, 2027.",
    ]

  enter(edit register, "2027-09-30", :rename("Anna"), "2027-02-21")
  later = open_with(register, "/policies/1001/documents/5")
  expect later.has_text(
    css(".superseded"),
    "by document 6 on Feb 20, 2027, and by document 7 on Feb 21, 2027.",
  )
  later.visit("/policies/1001")
  expect later.texts(css(".ledger .success")) == ["Current for years 1 and 2"]
}
