// A policy with ten years has to be readable on a phone and in print.
import test_tabs { css }
import ../rules/rates { Rates, max_value }
import ../rules/register { Register }
import ../rules/samples { city, dollar_a_day }
import ../rules/term { Term }
import ../testing/fixture { day, enter, open_with, renew }
import ../testing/readings { rows }

with test_tabs

// Today is in the last year but one. Document 21 covers all ten, and the last of them has the
// dearest rates and item that can be typed. Document 22 leaves it current for the other nine.
fn ten_years() -> Register {
  var register = Register()
  first = day("2018-10-01")
  _ = register.open(Term { first, last: first + 364 }, dollar_a_day(), first)
  for year in 2019..=2027 {
    enter(edit register, "{year}-02-10", :revalue("Bike", year), "{year}-02-10")
    register.rates.fee += 1_00
    if year == 2027 {
      register.rates = Rates {
        fee: 100_000,
        kinds: [20_000; 6],
        zones: [300; 4],
        deductibles: [300; 3],
      }
    }

    renew(edit register, "{year}-02-20")
  }

  enter(edit register, "2027-11-20", :revalue("Cello", max_value), "2027-02-25")
  enter(edit register, "2018-11-01", :move(city), "2027-02-26")
  enter(edit register, "2028-09-01", :cancel, "2027-02-27")
  register
}

test "no screen cuts off a date or a figure, at any width" {
  set_time_limit(120s)
  tab = open_with(ten_years(), "/")
  screens = ["", "?day=2028-01-01", "/documents/19", "/documents/21", "/withdraw/22/0"]
  var cut_off = List<Text>()
  for screen in screens {
    tab.visit("/policies/1001{screen}")
    for width in [360, 600, 769, 1024, 1920] {
      tab.resize(width, 900)
      if tab.overflows_horizontally(css("html, div:has(> table), td, .panel, .totals, .paper dl")) {
        cut_off.push("{screen} at {width}")
      }
    }
  }

  expect cut_off == []
}

test "a document is printed with every period of all ten years" {
  set_time_limit(120s)
  tab = open_with(ten_years(), "/policies/1001/documents/21")
  tab.resize(1280, 900)
  on_screen = tab.texts(css(".paper"))
  tab.resize(680, 960)
  tab.set_printing(true)
  expect tab.texts(css(".paper")) == on_screen and tab.count(css(".year")) == 10
  expect rows(tab, ".periods").size == 21 and tab.count(css(".net .amount")) == 10
  expect tab.is_visible("Why this supersedes documents 2, 4, 6, 8, 10, 12, 14, 16, 18 and 20")
  expect tab.has_text(css(".partly-current"), "still current for years 1 to 9.")
  expect not tab.overflows_horizontally(css("html, div:has(> table), td, .paper dl"))
  tab.visit("/policies/1001")
  expect not tab.overflows_horizontally(css("html, div:has(> table), td, .totals"))
}

test "clicking and typing at random breaks nothing" {
  set_time_limit(120s)
  for screen in ["", "/withdraw/22/0"] {
    open_with(ten_years(), "/policies/1001{screen}").run_random_steps(30)
  }
}
