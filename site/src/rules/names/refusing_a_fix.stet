// When an item's name can be fixed.
import ../cover { as_it_reads }
import ../history { History }
import ../trail { Trail }
import ./applying_a_fix { NameFix }

// The last two give the other item's name, as it's spelled.
pub type FixObstacle = no_such_item | unchanged | taken(Text) | may_come_back(Text)

pub fn obstacle_to_fixing(history: History, trail: Trail, fix: NameFix) -> FixObstacle? {
  claim (result is none)
    == (fix.right != fix.wrong
      and (any cover in history.covers { cover.items.has(fix.wrong) })
      and (every cover in history.covers {
        every name, _ in cover.items { not clashes(name, fix) }
      })
      and every mark in trail.within_reach() {
        mark.change.what.item() is not some(name) or not clashes(name, fix)
      })

  // So two items never become one.
  claim if result is none { history.admits(fix) }

  names = history.item_names()
  if not names.has(fix.wrong) { return :no_such_item }
  if fix.right == fix.wrong { return :unchanged }
  if namesake(names, fix) is some(other) { return :taken(other) }
  marks = trail.within_reach()
  reserved = marks.filter_map(mark => mark.change.what.item())
  name = try namesake(reserved, fix)
  :may_come_back(name)
}

spec fn clashes(name: Str, fix: NameFix) -> Bool {
  name != fix.wrong and as_it_reads(name) == as_it_reads(fix.right)
}

fn namesake(names: [Text], fix: NameFix) -> Text? {
  claim (result is none) == every name in names { not clashes(name, fix) }
  claim if result is some(name) { names.has(name) and clashes(name, fix) }

  right = as_it_reads(fix.right)
  names.first_where(name => name != fix.wrong and as_it_reads(name) == right)
}
