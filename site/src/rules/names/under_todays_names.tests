import json
import random
import ../../forms/typed { spelled_as_before }
import ../clerk { drop, enter, fix, try_to_amend, with_changes_in_may, withdraw }
import ../cover { Edit, Item }
import ../model/cast { Cast }
import ../policy { Policy }
import ../request { Request }
import ../samples { bike, cello, change, on }
import ../warnings { Warning, warnings_for }

// The items of June 1 in a document, with their values.
fn known(policy: Policy, number: Int) -> List<Text> {
  year = policy.year_as_known(number, 0) else panic("there's no such document")
  year.cover_on(on(6, 1)).items.map((name, item) => "{name} {item.value}")
}

test "each document's items are followed through the fixes after it, even if two swap names" {
  var policy = with_changes_in_may([])
  fix(edit policy, "Bike", "Spare")
  fix(edit policy, "Cello", "Bike")
  fix(edit policy, "Spare", "Cello")
  for number in 1..=4 { expect known(policy, number) == ["Bike 13900", "Cello 2000"] }
}

test "a new item that takes a name which was fixed is another item" {
  var policy = with_changes_in_may([])
  fix(edit policy, "Cello", "Viola")
  enter(edit policy, on(5, 1), :add("Cello", cello))
  expect known(policy, 1) == ["Viola 13900", "Bike 2000"]
  expect known(policy, 3) == ["Viola 13900", "Bike 2000", "Cello 10000"]
}

test "an item that was withdrawn stays apart from the one that has since taken its name" {
  var policy = with_changes_in_may([:add("Viola", cello)])
  withdraw(edit policy, 0)
  fix(edit policy, "Cello", "Viola")
  expect known(policy, 2) == ["Viola 13900", "Bike 2000", "Viola (another item) 10000"]
}

test "an item that makes way has one name all year, even after the other is sold" {
  var policy = with_changes_in_may([:add("Viola", cello)])
  enter(edit policy, on(5, 2), :remove("Cello"))
  withdraw(edit policy, 0)
  fix(edit policy, "Cello", "Viola")
  expect known(policy, 3) == ["Bike 2000", "Viola (another item) 10000"]
}

test "an item that makes way takes no other's name, and may have the longest name there is" {
  longest = "🎻".repeat(60)
  marked = "{"🎻".repeat(50)} (another item)"
  var policy = with_changes_in_may([:add(longest, cello), :add(marked, bike)])
  withdraw(edit policy, 0)
  fix(edit policy, "Cello", longest)
  expect known(policy, 3)[2..] == ["{"🎻".repeat(50)} (another item 2) 10000", "{marked} 2000"]
}

test "two names that read the same in an older history each stay their own item's" {
  var policy = with_changes_in_may([:add("BIKE", cello), :revalue("Bike", 5), :revalue("BIKE", 6)])
  fix(edit policy, "BIKE", "Viola")
  expect known(policy, 1) == ["Cello 13900", "Bike 2000"]
  expect known(policy, 2) == ["Cello 13900", "Bike 2000", "Viola 10000"]
}

test "a mark isn't the name of any item that there is now" {
  var policy = with_changes_in_may([:add("Viola", cello)])
  withdraw(edit policy, 0)
  fix(edit policy, "Cello", "Viola")
  enter(edit policy, on(5, 1), :add("Viola (another item)", bike))
  expect known(policy, 2)[2] == "Viola (another item 2) 10000"
}

test "an item that a raised change was about is known by its right name" {
  var policy = with_changes_in_may([:revalue("Bike", 5)])
  enter(edit policy, on(3, 1), :remove("Bike"), answers: [drop])
  fix(edit policy, "Bike", "BIKE")
  expect policy.raised_item_names() == ["BIKE"]
}

test "a decision in an edited backup is still warned of after a fix, by the right name" {
  var policy = with_changes_in_may([:revalue("Bike", 5)])
  enter(edit policy, on(3, 1), :remove("Bike"), answers: [drop])
  var documents = copy policy.documents
  documents[2].decisions[0].objection = :no_effect
  var edited = json.decode<Policy>(json.encode(documents))
  fix(edit edited, "Bike", "Bicycle")
  left = Change { effective: on(5, 1), what: :revalue("Bicycle", 5), document: 2 }
  expect warnings_for(edited, edited.retraced(), Request { withdrawn: 0 }, none)
    == [Warning.doubted(3), :decision_left(left, true)]
}

// There are few names and days, so that items often take one another's.
const spellings: List<Text> = ["Bike", "Cello", "CELLO", "Grand piano", "grand  Piano", "Watch"]

fn some_days() -> List<Int> { [on(1, 1), on(3, 1), on(5, 1)] }

fn some_name(edit rng: random.Rng) -> Text { spellings[rng.below(spellings.size)] }

// It's none if the fix that it tries is refused.
fn try_a_fix(edit policy: Policy, edit rng: random.Rng) -> NameFix? {
  tried = NameFix { wrong: some_name(edit rng), right: some_name(edit rng) }
  policy.fix_name(tried, on(12, 31)) catch _ { return none }
  tried
}

// A name is spelled as the form would spell it, and each item that's added has its own value.
fn try_a_request(edit policy: Policy, edit rng: random.Rng) {
  known = policy.latest().history.item_names() + policy.raised_item_names()
  name = spelled_as_before(some_name(edit rng), known)
  count = policy.latest().history.changes.size
  added = Edit.add(name, Item { ..bike, value: 1 + rng.below(100_000) })
  whats: List<Edit> = [added, added, added, :remove(name), :remove(name), :cancel, :reinstate]
  (day, what) = (some_days()[rng.below(3)], whats[rng.below(whats.size)])
  request = if count > 0 and rng.below(5) < 2 {
    Request { withdrawn: Size(rng.below(count)) }
  } else {
    Request { entered: change(day, what, document: policy.documents.size + 1) }
  }

  _ = try_to_amend(edit policy, request, [drop])
}

// The items that a document covers on each of the days. A canceled policy covers none.
fn covered(year: Year) -> List<List<(Text, Item)>> {
  some_days().map(day => {
    cover = year.cover_on(day)
    if cover.is_canceled { [] } else { cover.items.map((name, item) => (Text(name), item)) }
  })
}

fn shown(policy: Policy, number: Int) -> List<List<(Text, Item)>> {
  covered(policy.year_as_known(number, 0) else panic("there's no such document"))
}

// `days` has the items that a document covers on each day, by their numbers.
fn is_marked(item: Size, days: [List<Size>], cast: Cast) -> Bool {
  cast.takers_of(item).any(other => {
    days.any(day => day.has(item) and day.has(other)) and not is_marked(other, days, cast)
  })
}

test "each document shows each of its items under the name that this very item has now" (
  seed: u64,
) {
  set_time_limit(120s)
  var policy = with_changes_in_may([]), rng = random.new(seed), cast = Cast()
  var numbered = List<List<List<Size>>>()
  for _ in 0..50 {
    if numbered.size < policy.documents.size {
      year = policy.latest().history.year(0)
      for name in year.item_names() { _ = cast.meet(name) }
      numbered.push(covered(year).map(day => day.map(it => cast.meet(it.0))))
    }

    for i, days in numbered {
      (issued, found) = (covered(policy.documents[i].history.year(0)), shown(policy, i + 1))
      var labels = Map<Size, Text>()
      for day, items in days {
        expect found[day].map(it => it.1) == issued[day].map(it => it.1)
        for place, item in items {
          label = found[day][place].0
          expect labels.get_or_insert(item, label) == label
          (name, mark) = label.cut_text(" (another item")
          expect name == cast.name_of(item) and (mark is not none) == is_marked(item, days, cast)
        }
      }
    }

    if rng.below(3) == 0 {
      try_a_request(edit policy, edit rng)
    } else if try_a_fix(edit policy, edit rng) is some(made) {
      _ = cast.fix(made.wrong, made.right)
    } else {
      try_a_request(edit policy, edit rng)
    }
  }
}

test "fixing a name and fixing it back leaves every document as it would be without" (seed: u64) {
  set_time_limit(120s)
  var plain = with_changes_in_may([]), fixed = with_changes_in_may([]), rng = random.new(seed)
  var pairs: List<(Int, Int)> = [(1, 1)]
  for _ in 0..40 {
    if try_a_fix(edit fixed, edit rng) is some(made) { fix(edit fixed, made.right, made.wrong) }

    is_a_fix = rng.below(3) == 0
    var twin = copy rng
    if is_a_fix {
      _ = (try_a_fix(edit plain, edit rng), try_a_fix(edit fixed, edit twin))
    } else {
      try_a_request(edit plain, edit rng)
      try_a_request(edit fixed, edit twin)
    }

    pairs.push((plain.documents.size, fixed.documents.size))
    for (one, other) in pairs { expect shown(plain, one) == shown(fixed, other) }
  }
}
