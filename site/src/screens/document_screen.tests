import test_tabs { css, open_tab }
import ../fixture { changed_twice, moved_late, open_with, rows }

with test_tabs

test "the charges and refunds are listed, and total the premium" {
  tab = open_with(moved_late(), "/policies/1001")
  expect rows(tab, ".ledger") == [
    "1. Policy opened Oct 1, 2026 Superseded +$365.00 $365.00",
    "2. Bike revalued to $3,825, from Dec 1, 2026 Dec 1, 2026 Superseded +$91.20 $456.20",
    "3. Deductible set to $1,000, from Jan 1, 2027 Jan 1, 2027 Superseded −$39.31 $416.89",
    "4. Moved to 9 Market Street, City center, from Nov 1, 2026 Feb 10, 2027 Current +$140.99 $557.88",
  ]

  expect tab.texts(css(".totals dd")) == ["$597.19", "$39.31", "$557.88"]
}

test "a document shows its working, by period and by day" {
  tab = open_with(moved_late(), "/policies/1001/documents/4")
  expect tab.texts(css(".reasons li"))
    == ["Entered: Moved to 9 Market Street, City center, from Nov 1, 2026."]
  expect tab.texts(css(".paper > p"))[0]
    == "Ana 9 Market Street Policy year: Oct 1, 2026 – Sep 30, 2027"
  expect tab.texts(css(".schedule dd")) == ["$208.50 a year", "$120.00 a year", "$36.50 a year"]
  expect tab.texts(css(".history dd")) == ["Nov 1, 2026", "Dec 1, 2026", "Jan 1, 2027"]
  expect rows(tab, ".periods") == [
    "Oct 1, 2026 – Oct 31, 2026 31 $365.00 $365.00 $0.00",
    "Nov 1, 2026 – Nov 30, 2026 30 $365.00 $496.40 +$10.80",
    "Dec 1, 2026 – Dec 31, 2026 31 $474.50 $649.70 +$14.88",
    "Jan 1, 2027 – Sep 30, 2027 273 $421.94 $576.11 +$115.31",
  ]

  expect tab.texts(css(".settlement dd")) == ["$557.88", "$416.89", "$140.99"]
  expect rows(tab, ".days")[0] == "Nov 1, 2026 $1.00 $1.36 +$0.36"
  expect tab.texts(css(".days-total")) == ["Over 334 days: +$140.99"]
}

test "a document that's been superseded says so, and reads just as it did" {
  tab = open_with(changed_twice(), "/policies/1001/documents/3")
  as_issued = tab.texts(css(".paper"))
  expect tab.texts(css(".settlement .total")) == ["Refund $39.31"]
  expect tab.count(css(".superseded")) == 0

  later = open_with(moved_late(), "/policies/1001/documents/3")
  expect later.texts(css(".paper")) == as_issued
  expect later.has_text(css(".superseded"), "by document 4 on Feb 10, 2027")
}

test "there's no document before the first or after the last" {
  for number in [0, 4] {
    tab = open_with(changed_twice(), "/policies/1001/documents/{number}")
    expect tab.is_visible("There's no such document.")
  }
}

test "a document's periods can be read in full on a phone and on a desktop" {
  tab = open_tab("/policies/1001/enter?from_report=true")
  tab.click("Issue document 4")
  for width in [390, 1280, 1920] {
    tab.resize(width, 900)
    tab.visit("/policies/1001/documents/4")
    expect tab.texts(css(".periods td:first-child")) == [
      "Sep 1, 2026 – Nov 13, 2026",
      "Nov 14, 2026 – Dec 11, 2026",
      "Dec 12, 2026 – Jan 19, 2027",
      "Jan 20, 2027 – Aug 31, 2027",
    ]

    expect not tab.overflows_horizontally(css(".periods, .periods td"))
  }
}
