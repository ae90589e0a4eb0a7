import test_tabs { css, open_tab, wait }
import time
import ./rules/cover { max_name_length }
import ./rules/rates { Rates, max_value }
import ./rules/register { Register }
import ./rules/replay { Decision }
import ./rules/request { Request }
import ./rules/samples { bike, change, dollar_a_day }
import ./testing/fixture { changed_twice, day, enter, open_with, open_with_saved }

with test_tabs

test "a first visit lists the example policies" {
  tab = open_tab("/")
  expect tab.texts(css("tbody .row-link")) == ["Maya Okafor", "Tomás Rivera", "Ingrid Halvorsen"]
  tab.type("Search policies", "foundry")
  expect tab.texts(css("tbody .row-link")) == ["Tomás Rivera"]
}

test "the examples keep their dates at a later visit" {
  tab = open_tab("/")
  rows = tab.texts(css("tbody tr"))
  tab.close()
  wait(40 * 24h)
  expect open_tab("/").texts(css("tbody tr")) == rows
}

test "a saved register that can't be read is reported, and left as it is" {
  tab = open_with_saved("\{broken", "/")
  expect tab.has_text(css("[role=alert]"), "damaged")
  expect tab.is_visible("There are no policies yet.")
  expect tab.stored(:unsent, "hindsight") == "\{broken"
}

test "a page that's left open dates its documents by the new day" {
  tab = open_with(changed_twice(), "/policies/1001/enter")
  tab.type("New address", "2 Oak Street")
  wait(24h)
  tab.click("Issue document 4")
  expect tab.texts(css(".changes small"))[2] == "Mar 1, 2027 · Document 4, 1 day late"
}

test "every screen fits a phone" {
  tab = open_tab("/")
  tab.resize(360, 740)
  screens = [
    "/", "/new", "/rates", "/policies/1003", "/policies/1003/documents/3",
    "/policies/1002/enter?from_report=true", "/policies/1003/withdraw/4/0",
  ]
  for address in screens {
    tab.visit(address)
    expect not tab.overflows_horizontally(css("html"))
  }

  tab.visit("/policies/1003")
  expect not tab.overflows_horizontally(css(".comparison"))
  tab.visit("/policies/1003/documents/3")
  expect not tab.overflows_horizontally(css(".days"))
}

// Its yearly rate is over $3.6 million from November 20, since its rates and its item are the
// dearest that can be typed.
fn costly_register() -> Register {
  var register = changed_twice()
  rates = Rates { fee: 100_000, kinds: [20_000; 6], zones: [300; 4], deductibles: [300; 3] }
  enter(edit register, "2026-11-20", :rerate(rates), "2026-11-20")
  enter(edit register, "2026-11-20", :revalue("Cello", max_value), "2027-02-28")
  enter(edit register, "2027-02-28", :add("W".repeat(max_name_length), bike), "2027-02-28")
  register
}

// Rows are cards up to 768 pixels, so a table is at its tightest in a window of 769.
test "no table cuts off a date or a figure, at any width" {
  set_time_limit(120s)
  tab = open_with(costly_register(), "/")
  screens = ["/", "/policies/1001", "/policies/1001/documents/5", "/policies/1001/withdraw/6/0"]
  var cut_off = List<Text>()
  for address in screens {
    tab.visit(address)
    for width in [360, 600, 769, 900, 1024, 1280, 1920] {
      tab.resize(width, 900)
      if tab.overflows_horizontally(css("html, div:has(> table), td")) {
        cut_off.push("{address} at {width}")
      }
    }
  }

  expect cut_off == []
}

test "a switch that alters every rate fits a phone and a printed page" {
  tab = open_with(costly_register(), "/")
  tab.resize(360, 740)
  for address in ["/policies/1001", "/policies/1001/withdraw/6/0", "/policies/1001/documents/4"] {
    tab.visit(address)
    expect tab.has_text(css(".changes, .history"), "the fee at $1,000.00)")
    expect not tab.overflows_horizontally(css("html, .changes li, .paper :is(li, dl, dt)"))
  }

  tab.resize(680, 960)
  tab.set_printing(true)
  expect tab.texts(css(".history dt"))[0].split(';').list().size == 14
  expect not tab.overflows_horizontally(css("html, .paper :is(li, dl, dt)"))
}

test "clicking and typing at random breaks nothing" {
  set_time_limit(120s)
  for address in ["/", "/policies/1002/enter?from_report=true", "/policies/1003"] {
    open_tab(address).run_random_steps(40)
  }
}

fn large_register(policies: Int, changes: Int) -> Register {
  var register = changed_twice()
  for i in 0..changes {
    effective = time.Date.from_day_number(day("2026-10-01") + i * 37 % 365)
    enter(edit register, "{effective}", :add("Item {i}", bike), "2027-03-01")
  }

  for number in 1002..1001 + policies {
    _ = register.open(register.policies[0].terms().opening, dollar_a_day(), day("2026-10-01"))
    for count in 1..6 {
      request = Request {
        entered: change(day("2026-11-01") + count, :revalue("Bike", count), document: count + 1),
      }

      register.amend(
        number,
        copy register.policies[number - 1001],
        request,
        Map(),
        day("2027-03-01"),
      )
    }
  }

  register
}

test "a large register opens, and takes a late change beneath sixty others" {
  set_time_limit(120s)
  tab = open_with(large_register(policies: 200, changes: 58), "/policies/1001/enter")
  tab.type("Took effect on", "2026-10-01")
  tab.type("New address", "2 Oak Street")
  expect tab.count(css(".steps .success")) == 59
  tab.click("Issue document 62")
  expect tab.count(css(".ledger tbody .row-link")) == 62
  expect tab.count(css(".alert")) == 0
}

test "withdrawing a cancellation brings back the 59 changes that it dropped" {
  set_time_limit(120s)
  var register = large_register(policies: 1, changes: 58)
  before = copy register.policies[0].latest()
  dropped = Map.of(register.policies[0].trail().present()[1..], mark => {
    (mark.id, Decision { change: mark.change, objection: :policy_canceled, instead: [] })
  })

  request = Request { entered: change(day("2026-10-01"), :cancel, document: 62) }
  register.amend(1001, copy register.policies[0], request, dropped, day("2027-03-01"))

  tab = open_with(register, "/policies/1001/withdraw/62/1")
  expect tab.count(css(".steps .badge", text: "Brought back")) == 59
  tab.click("Issue document 63")
  expect tab.texts(css(".changes strong")).size == 60
  premium = tab.texts(css(".totals dd"))[2]
  tab.visit("/policies/1001/documents/61")
  expect tab.texts(css(".settlement dd"))[0] == premium
}

test "the notice of a document that's just been issued covers no Issue button" {
  set_time_limit(120s)
  tab = open_with(changed_twice(), "/policies/1001/enter")
  tab.type("New address", "2 Oak Street")
  tab.click("Issue document 4")
  notice = "Document 4 issued, with nothing to pay."
  ways: List<List<Text>> = [["Enter a change"], ["Renew"], ["Register", "Open a policy"]]
  for links in ways {
    expect tab.is_visible(notice)
    for link in links { tab.click(link) }
    expect tab.count(css(".issue")) == 1 and not tab.is_visible(notice)
    for _ in links { tab.back() }
  }
}
