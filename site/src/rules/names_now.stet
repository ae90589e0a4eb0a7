// What an earlier document says, under the names that its items have now. The page compares it with
// the latest by name, so an item would otherwise be two. `later` are the documents issued since.
import ./alias { Alias, aliases_of }
import ./cover { Cover, Item, Name }
import ./document { Document }
import ./history { Change }
import ./name_fix { NameFix }
import ./year { Year }

pub fn with_item(change: Change, name: Name) -> Change {
  claim result.effective == change.effective and result.document == change.document

  wrong = change.what.item() else return change
  NameFix { wrong, right: name }.in_change(change)
}

pub fn change_as_named_now(change: Change, later: [Document]) -> Change {
  claim result.effective == change.effective

  name = change.what.item() else return change
  with_item(change, aliases_of([name], later)[name].spelling())
}

// The trail follows a fix by spelling alone. That's right for any change that can come back, since
// its name is never free, so this is for the others. It looks the change up where it was recorded.
pub fn recall(change: Change, documents: [Document]) -> Change {
  name = change.what.item() else return change
  document = documents.get(change.document - 1) else return change
  recorded = [document.entered].filter_map(it => it) + document.decisions.flat_map(it => it.instead)
  alike = recorded
    .filter(it => with_item(it, name) == change)
    .map(it => change_as_named_now(it, documents[change.document..]))
  if alike.has(change) { change } else { alike.first() else change }
}

pub fn year_as_named_now(year: Year, later: [Document]) -> Year {
  claim result.term == year.term

  // On no day is an item's cover lost, doubled or altered.
  claim every day in year.term.first..=year.term.last {
    (now, was) = (result.cover_on(day), year.cover_on(day))
    identical(now, Cover { ..was, items: now.items })
      and (was.is_canceled or now.items.values() == was.items.values())
  }

  in_use = later.last()?.history.item_names() else []
  labels = labels_for(year, aliases_of(year.item_names(), later), in_use)
  changes = year.changes.map(change => {
    if change.what.item() is some(name) { with_item(change, labels[name]) } else { change }
  })

  Year.of(year.term, changes, year.covers.map(cover => labeled(cover, labels)))
}

// Two items share a label only if they were never covered together, so no cover is lost here.
fn labeled(cover: Cover, labels: Map<Text, Name>) -> Cover {
  var items = Map<Name, Item>()
  for name, item in cover.items { items[labels[name]] = item }

  Cover { ..cover, items }
}

fn covers_both(year: Year, one: Str, other: Str) -> Bool {
  for day in year.term.first..=year.term.last {
    cover = year.cover_on(day)
    if not cover.is_canceled and cover.items.has(one) and cover.items.has(other) { return true }
  }

  false
}

// What each of the year's items is shown as. Of two that have one name now, the last to take it
// keeps it, and the other is marked if they were ever covered together.
fn labels_for(year: Year, aliases: Map<Text, Alias>, in_use: [Text]) -> Map<Text, Name> {
  spellings = aliases.map((_, alias) => alias.spelling())
  var labels = Map<Text, Name>()
  for name in aliases.keys().sorted_by(it => aliases[it].takers.size) {
    wanted = aliases[name].spelling()
    is_taken = labels.any((other, label) => label == wanted and covers_both(year, name, other))
    labels[name] = if is_taken {
      spare_name(wanted, in_use + spellings + labels.values())
    } else {
      wanted
    }
  }

  labels
}

// Only a name of over 200 bytes is cut short, to leave room for the mark.
fn spare_name(name: Name, taken: [Text]) -> Name {
  claim not taken.has(result)

  var spare: Name = "{name.first_bytes(200)} (another item)", count = 1
  while taken.has(spare) {
    count += 1
    spare = "{name.first_bytes(200)} (another item {count})"
  }

  spare
}
