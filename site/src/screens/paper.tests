// An issued document reads word for word as it did when it was issued. This goes through the
// backups in testing/archive.tests that have the text of all their documents.
import json
import test_tabs { BrowserTab, css, open_blank_tab }
import ../rules/document { Wording }
import ../saved { Saved }
import ../testing/archive {
  brief_backup, brief_text, detailed_backup, detailed_text, fixed_backup, fixed_text,
  renewed_backup, renewed_text,
}
import ../testing/steps { restore }

with test_tabs

// A new wording needs a backup of its own, with every sort of change, reason, decision and bill.
fn backup_and_text(wording: Wording) -> (Text, Text) {
  match wording {
    :brief => (brief_backup, brief_text)
    :detailed => (detailed_backup, detailed_text)
  }
}

// The text has a paragraph for each document, whose first line is its title in the ledger.
fn expect_to_read_as_issued(tab: BrowserTab, issued: (Text, Text)) {
  (backup, text) = issued
  tab.visit("/")
  restore(tab, backup)
  var paragraphs = text.trim().split_text("\n\n").list().reversed()
  for i, _ in json.decode<Saved>(backup).register.policies {
    tab.visit("/policies/{1001 + i}")
    for j, title in tab.texts(css(".ledger .row-link")) {
      lines = (paragraphs.pop() else panic("a document has no paragraph")).lines()
      tab.visit("/policies/{1001 + i}/documents/{j + 1}")
      expect title == lines[0]
      for is_printing in [false, true] {
        tab.set_printing(is_printing)
        expect tab.texts(css(".paper")) == [lines[1..].join(" ")]
      }

      tab.set_printing(false)
    }
  }

  expect paragraphs.is_empty()
}

test "every sort of document reads as it did when it was issued, on the screen and in print" {
  set_time_limit(120s)
  tab = open_blank_tab()
  for wording in Wording.all { expect_to_read_as_issued(tab, backup_and_text(wording)) }
}

test "a document reads the same in a browser that's set to another kind of English" {
  set_time_limit(120s)
  tab = open_blank_tab()
  tab.set_language("en-GB")
  for wording in Wording.all { expect_to_read_as_issued(tab, backup_and_text(wording)) }
}

test "a renewed policy's documents read as they did when they were issued" {
  set_time_limit(120s)
  expect_to_read_as_issued(open_blank_tab(), (renewed_backup, renewed_text))
}

test "the documents that fix names, and those before them, read as they did when they were issued" {
  set_time_limit(120s)
  expect_to_read_as_issued(open_blank_tab(), (fixed_backup, fixed_text))
}
