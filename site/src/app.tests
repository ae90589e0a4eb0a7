import test_tabs { css, open_blank_tab, open_tab, wait }

with test_tabs

test "a first visit lists the example policies" {
  tab = open_tab("/")
  expect tab.texts(css("tbody .row-link")) == ["Maya Okafor", "Tomás Rivera", "Ingrid Halvorsen"]
  tab.type("Search policies", "foundry")
  expect tab.texts(css("tbody .row-link")) == ["Tomás Rivera"]
}

test "the examples keep their dates at a later visit" {
  tab = open_tab("/")
  rows = tab.texts(css("tbody tr"))
  tab.close()
  wait(40 * 24h)
  expect open_tab("/").texts(css("tbody tr")) == rows
}

test "a saved register that can't be read is reported, and left as it is" {
  tab = open_blank_tab()
  tab.store(:local, "hindsight", "\{broken")
  tab.visit("/")
  expect tab.has_text(css("[role=alert]"), "damaged")
  expect tab.is_visible("There are no policies yet.")
  expect tab.stored(:local, "hindsight") == "\{broken"
}
