// What an earlier document says, under the names that its items have now. The page compares it with
// the latest by name, so an item would otherwise be two. `later` are the documents issued since.
import ./cover { Cover, Name }
import ./document { Document }
import ./history { Change }
import ./name_fix { NameFix }
import ./year { Year }

pub fn change_as_named_now(change: Change, later: [Document]) -> Change {
  claim result.effective == change.effective

  var named = copy change
  for document in later {
    if document.fix is some(fix) { named = fix.in_change(named) }
  }

  named
}

pub fn year_as_named_now(year: Year, later: [Document]) -> Year {
  claim result.term == year.term and differ_only_in_names(result.covers, year.covers)

  var covers = copy year.covers
  for document in later {
    if document.fix is some(fix) { covers = follow(fix, covers) }
  }

  Year.of(year.term, year.changes.map(change => change_as_named_now(change, later)), covers)
}

// No item is lost or doubled, and each keeps its kind and value.
spec fn differ_only_in_names(now: [Cover], was: [Cover]) -> Bool {
  now.size == was.size and every i, cover in now {
    identical(cover, Cover { ..was[i], items: cover.items })
      and cover.items.values() == was[i].items.values()
  }
}

// An earlier document may have an item that was then withdrawn, and whose name the fix has taken.
// If the two were ever covered together, that one makes way for the whole year.
fn follow(fix: NameFix, covers: [Cover]) -> List<Cover> {
  claim differ_only_in_names(result, covers)

  // Each item goes by the name that the fix gives it in the latest history, so it's still one item.
  claim every i, cover in covers {
    every name, item in cover.items {
      name == fix.right or result[i].items.get(fix.in_name(name)) == item
    }
  }

  if covers.all(cover => not (cover.items.has(fix.wrong) and cover.items.has(fix.right))) {
    return covers.map(cover => if cover.items.has(fix.right) { cover } else { fix.in_cover(cover) })
  }

  aside = NameFix { wrong: fix.right, right: spare_name(fix.right, covers) }
  covers.map(cover => fix.in_cover(aside.in_cover(cover)))
}

// Only a name of over 200 bytes is cut short, to leave room for the mark.
fn spare_name(name: Name, covers: [Cover]) -> Name {
  claim result != name and every cover in covers { not cover.items.has(result) }

  var spare: Name = "{name.first_bytes(200)} (another item)", count = 1
  while spare == name or covers.any(cover => cover.items.has(spare)) {
    count += 1
    spare = "{name.first_bytes(200)} (another item {count})"
  }

  spare
}
