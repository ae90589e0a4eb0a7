// What an earlier document says, under the names that its items have now. The page compares it with
// the latest by name, so an item would otherwise be two. `later` are the documents issued since.
import ./cover { Cover, Name }
import ./document { Document }
import ./history { Change }
import ./name_fix { NameFix }
import ./year { Year }

pub fn change_as_named_now(change: Change, later: [Document]) -> Change {
  claim result.effective == change.effective

  var named = copy change
  for document in later {
    if document.fix is some(fix) { named = fix.in_change(named) }
  }

  named
}

pub fn year_as_named_now(year: Year, later: [Document]) -> Year {
  Year.of(
    year.term,
    year.changes.map(change => change_as_named_now(change, later)),
    year.covers.map(cover => cover_as_named_now(cover, later)),
  )
}

fn cover_as_named_now(cover: Cover, later: [Document]) -> Cover {
  // Only names are altered, so no item is lost or doubled, and the rate is what it was.
  claim identical(result, Cover { ..cover, items: result.items })
  claim result.items.values() == cover.items.values()

  var named = copy cover
  for document in later {
    if document.fix is some(fix) { named = follow(fix, named) }
  }

  named
}

// An earlier cover may also have an item that was withdrawn, and whose name the fix has since
// taken. That one makes way.
fn follow(fix: NameFix, earlier: Cover) -> Cover {
  if not earlier.items.has(fix.wrong) { return earlier }
  if not earlier.items.has(fix.right) { return fix.in_cover(earlier) }
  aside = NameFix { wrong: fix.right, right: spare_name(fix.right, earlier) }
  fix.in_cover(aside.in_cover(earlier))
}

// Only a name of over 200 bytes is cut short, to leave room for the mark.
fn spare_name(name: Name, cover: Cover) -> Name {
  claim not cover.items.has(result)

  var spare: Name = "{name.first_bytes(200)} (another item)", count = 1
  while cover.items.has(spare) {
    count += 1
    spare = "{name.first_bytes(200)} (another item {count})"
  }

  spare
}

// An item that has one name in an earlier cover and in the latest still has one after any fix.
pub proof fn a_fix_never_makes_one_item_two(
  earlier: Cover,
  latest: Cover,
  fix: NameFix,
  name: Name,
) {
  require not latest.items.has(fix.right) and earlier.items.has(name) and latest.items.has(name)

  spec (then, now) = (follow(fix, earlier), fix.in_cover(latest))
  spec right = if name == fix.wrong { fix.right } else { name }
  claim then.items.get(right) == earlier.items[name] and now.items.get(right) == latest.items[name]
  claim right == name or not (then.items.has(name) or now.items.has(name))
}
