// The timeline's lanes: one for each thing that a policy says, with a bar for each stretch of days.
import ../rules/cover { Address, Cover, Item }
import ../rules/rates { Deductible }
import ../rules/term { Day }
import ../rules/year { Year }
import ../words

// A bar is `revised` where the old history said something else, and `struck` where only the old
// history had anything to say.
pub type Shading = same | revised | struck

pub data Bar { first: Day, last: Day, text: Text, shading: Shading }
pub data Lane { label: Text, bars: List<Bar> }

type Subject = address | deductible | item(name: Text)

// All that a cover says about a subject, which is more than a bar has room for.
type Fact = address(Address) | deductible(Deductible) | item(Item)

pub fn lanes(before: Year, after: Year) -> List<Lane> {
  names = Set.of(after.item_names() + before.item_names())
  var found: List<Lane> = [
    Lane { label: "Address", bars: bars(:address, before, after) },
    Lane { label: "Deductible", bars: bars(:deductible, before, after) },
  ]

  for name in names {
    found.push(Lane { label: name, bars: bars(:item(name), before, after) })
  }

  found.retain(lane => not lane.bars.is_empty())
  found
}

fn bars(subject: Subject, before: Year, after: Year) -> List<Bar> {
  starts = turning_days(before, after)
  var found = List<Bar>()
  for i, first in starts {
    last = (starts.get(i + 1) else after.term.last + 1) - 1
    (was, now) = (fact_of(subject, before.cover_on(first)), fact_of(subject, after.cover_on(first)))
    text = (now else was else continue).text()
    shading: Shading = if now is none { :struck } else if now == was { :same } else { :revised }
    if edit found.last() is some(bar)
        and (bar.last + 1, bar.text, bar.shading) == (first, text, shading) {
      bar.last = last
    } else {
      found.push(Bar { first, last, text, shading })
    }
  }

  found
}

// The term's first day, and each day on which either history changes.
fn turning_days(before: Year, after: Year) -> List<Day> {
  var days = Set.of([after.term.first])
  for change in before.changes + after.changes { days.add(change.effective) }

  days.keys().sorted()
}

fn fact_of(subject: Subject, cover: Cover) -> Fact? {
  if cover.is_canceled { return none }
  match subject {
    :address => :address(cover.address)
    :deductible => :deductible(cover.deductible)
    :item(name) => :item(try cover.items.get(name))
  }
}

fn Fact.text(self) -> Text {
  match self {
    :address(address) => words.address(address)
    :deductible(deductible) => words.dollars(deductible.dollars)
    :item(item) => words.dollars(item.value)
  }
}
