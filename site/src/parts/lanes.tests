import messages
import ../rules/cover { Edit }
import ../rules/samples { bike, city, on, year_of }

with Intl = messages.English {}

const edits: List<Edit> = [
  :add("Tandem", bike),
  :add("Tandem", Item { ..bike, value: 700 }),
  :add("Tandem", Item { ..bike, kind: :art }),
  :revalue("Bike", 700),
  :remove("Bike"),
  :move(city),
  :move(Address { ..city, zone: :coast }),
  :set_deductible(:high),
  :cancel,
]

fn agree_on(label: Str, was: Cover, now: Cover) -> Bool {
  if was.is_canceled or now.is_canceled { return was.is_canceled == now.is_canceled }
  match label {
    "Address" => was.address == now.address
    "Deductible" => was.deductible == now.deductible
    else => was.items.get(label) == now.items.get(label)
  }
}

test "a bar is left unmarked just where the two histories agree about its lane" {
  before = year_of([(on(3, 1), edits[each(0..edits.size)])])
  after = year_of([(on(5, 1), edits[each(0..edits.size)])])
  for lane in lanes(before, after) {
    for bar in lane.bars {
      for day in bar.first..=bar.last {
        expect (bar.shading is :same)
          == agree_on(lane.label, before.cover_on(day), after.cover_on(day))
      }
    }
  }
}
