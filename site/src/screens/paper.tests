// An issued document reads word for word as it did when it was issued. Each .json in issued/ is a
// backup that the page saved, and a .txt beside it is how its documents read then.
//
// Never edit those files to get a test to pass, since customers hold documents with those words.
import json
import test_tabs { BrowserTab, css, open_blank_tab, open_tab }
import ../desk { Saved }
import ../fixture { restore }

with test_tabs

const brief_backup: Str = embed "issued/brief.json"
const brief_text: Str = embed "issued/brief.txt"

// `text` has a paragraph for each document. Its first line is the document's title in the ledger.
fn expect_to_read(tab: BrowserTab, backup: Str, text: Str) {
  var paragraphs = text.trim().split_text("\n\n").list().reversed()
  for i, _ in json.decode<Saved>(backup).register.policies {
    tab.visit("/policies/{1001 + i}")
    for j, title in tab.texts(css(".ledger .row-link")) {
      lines = (paragraphs.pop() else panic("a document has no paragraph")).lines()
      tab.visit("/policies/{1001 + i}/documents/{j + 1}")
      expect title == lines[0]
      for is_printing in [false, true] {
        tab.set_printing(is_printing)
        expect tab.texts(css(".paper")) == [lines[1..].join(" ")]
      }

      tab.set_printing(false)
    }
  }

  expect paragraphs.is_empty()
}

test "every sort of document reads as it did when it was issued, on the screen and in print" {
  set_time_limit(120s)
  tab = open_tab("/")
  restore(tab, brief_backup)
  expect_to_read(tab, brief_backup, brief_text)
}

test "a document reads the same in a browser that's set to another kind of English" {
  set_time_limit(120s)
  tab = open_blank_tab()
  tab.set_language("en-GB")
  tab.visit("/")
  restore(tab, brief_backup)
  expect_to_read(tab, brief_backup, brief_text)
}
