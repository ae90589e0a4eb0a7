import test_tabs { BrowserTab, css, open_tab }
import ../testing/fixture { changed_twice, enter, open_with }

with test_tabs

// The bike was sold on February 1, which wasn't mentioned until the 20th.
fn open_sold_late() -> BrowserTab {
  var register = changed_twice()
  enter(edit register, "2027-02-01", :remove("Bike"), "2027-02-20")
  open_with(register, "/policies/1001?day=2027-02-05")
}

test "the lanes show each stretch of cover, and what has been struck out since" {
  tab = open_sold_late()
  expect tab.texts(css(".lane.bars")) == [
    "Address 1 Elm Road, Suburbs",
    "Deductible $500 $1,000",
    "Cello $13,900",
    "Bike $2,000 $3,825 $3,825",
  ]

  expect tab.attribute(css(".bar.struck"), "title") == "Feb 1, 2027 – Sep 30, 2027"
  expect tab.attribute(css(".bar", text: "$2,000"), "title") == "Oct 1, 2026 – Nov 30, 2026"
  expect tab.count(css(".bar.revised")) == 0

  tab.type("Day", "2026-12-05")
  expect tab.texts(css(".bar.revised")) == ["$1,000"]
}

test "the chart steps through the yearly rates, and shades the days that were refunded" {
  tab = open_sold_late()
  expect tab.texts(css(".rate-label")) == ["$365.00", "$474.50", "$421.94", "$219.98"]

  // The lines run from 78 for the lowest rate up to 22 for the highest.
  shared = "0,46.09 61,46.09 61,22.00 92,22.00 92,33.56 123,33.56"
  expect tab.attribute(css("polyline.old-rate"), "points") == "{shared} 123,33.56 365,33.56"
  expect tab.attribute(css("polyline.new-rate"), "points") == "{shared} 123,78.00 365,78.00"
  expect tab.attribute(css("rect.refund"), "y")?.starts_with("33.56") == true
  expect tab.attribute(css("rect.refund"), "x") == "123"
  expect tab.attribute(css("rect.refund"), "width") == "242"
  expect tab.count(css("rect.charge")) == 0
}

test "a late change is drawn on the day that it took effect, and its document on the day of issue" {
  tab = open_sold_late()
  track = tab.bounding_box(css(".rails"))
  for (target, day) in [
    (css(".change-marker.late"), 123),
    (css(".document-marker", text: "4"), 142),
  ] {
    box = tab.bounding_box(target)
    expect ((box.x + box.width / 2.0 - track.x) / track.width * 365.0).floor() == F64(day)
  }
}

test "dragging across the timeline picks a day, until the button is let go" {
  tab = open_sold_late()
  day_width = tab.bounding_box(css(".scrubber")).width / 365.0
  tab.point_at(css(".scrubber"), 31.5 * day_width, 100.0)
  tab.pointer_down()
  expect tab.value("Day") == "2026-11-01"
  tab.point_at(css(".scrubber"), -50.0, 100.0)
  tab.pointer_up()
  tab.point_at(css(".scrubber"), 200.0, 100.0)
  expect tab.value("Day") == "2026-10-01"
  tab.press_in("Day on the timeline", "right")
  expect tab.is_visible("Cover on Oct 2, 2026")
}

test "each month is named where it begins, and documents of one day share a marker" {
  var register = changed_twice()
  enter(edit register, "2027-01-01", :remove("Bike"), "2027-01-01")
  tab = open_with(register, "/policies/1001")
  expect tab.texts(css(".document-marker")) == ["1", "2", "3–4"]
  expect tab.texts(css(".months span")).join(" ")
    == "Oct Nov Dec Jan Feb Mar Apr May Jun Jul Aug Sep"
  january = tab.bounding_box(css(".months span", text: "Jan"))
  expect (january.x - tab.bounding_box(css(".bar", text: "$1,000")).x).abs() < 0.5
}

test "an item whose kind is corrected is marked as cover that differs" {
  tab = open_tab("/policies/1001/correct/3/0")
  tab.type("Kind", "Art")
  expect tab.texts(css(".bar.revised")) == ["$6,500"]
}
