// What an earlier document says, under the names that its items have now. The page compares it with
// the latest by name, so an item would otherwise be two. `later` are the documents issued since.
import ../cover { Cover, Item, Name }
import ../document { Document }
import ../history { Change, count_by }
import ../year { Year }
import ./applying_a_fix { NameFix }
import ./following_an_item { Alias, aliases_of }

pub fn with_item(change: Change, name: Name) -> Change {
  claim result.effective == change.effective and result.document == change.document

  wrong = change.what.item() else return change
  NameFix { wrong, right: name }.in_change(change)
}

pub fn change_as_named_now(change: Change, later: [Document]) -> Change {
  claim result.effective == change.effective

  name = change.what.item() else return change
  with_item(change, aliases_of([name], later)[name].spelling())
}

// The trail follows a fix by spelling alone. That's right for any change that can come back, since
// its name is never free, so this is for the others. It looks the change up where it was recorded.
pub fn recall(change: Change, documents: [Document]) -> Change {
  name = change.what.item() else return change
  document = documents.get(change.document - 1) else return change
  recorded = [document.entered].filter_map(it => it) + document.decisions.flat_map(it => it.instead)
  alike = recorded
    .filter(it => with_item(it, name) == change)
    .map(it => change_as_named_now(it, documents[change.document..]))
  if alike.has(change) { change } else { alike.first() else change }
}

pub fn year_as_named_now(year: Year, later: [Document]) -> Year {
  claim result.term == year.term

  // On no day is an item's cover lost, doubled or altered.
  claim every day in year.term.first..=year.term.last {
    (now, was) = (result.cover_on(day), year.cover_on(day))
    identical(now, Cover { ..was, items: now.items })
      and (was.is_canceled or now.items.values() == was.items.values())
  }

  // An item is under today's name, unless it was covered beside another that has that name now.
  spec aliases = aliases_of(year.item_names(), later)
  claim every day in year.term.first..=year.term.last {
    (now, was) = (result.cover_on(day), year.cover_on(day))
    was.is_canceled or every name, item in was.items {
      now.items.get(aliases[name].spelling()) == item or has_a_namesake(name, aliases, year)
    }
  }

  in_use = later.last()?.history.item_names() else []
  labels = labels_for(year, aliases_of(year.item_names(), later), in_use)
  changes = year.changes.map(change => {
    if change.what.item() is some(name) { with_item(change, labels[name]) } else { change }
  })

  covers = year.covers.map(cover => labeled(cover, labels))
  prove every day in year.term.first..=year.term.last {
    cover = year.cover_on(day)
    cover.is_canceled or keeps_apart(labels, cover)
  }

  prove every day: Int { count_by(changes, day) == count_by(year.changes, day) }
  Year.of(year.term, changes, covers)
}

spec fn has_a_namesake(name: Text, aliases: Map<Text, Alias>, year: Year) -> Bool {
  any other, alias in aliases {
    other != name
      and alias.spelling() == aliases[name].spelling()
      and covers_both(year, name, other)
  }
}

spec fn keeps_apart(labels: Map<Text, Name>, cover: Cover) -> Bool {
  every one, _ in cover.items {
    every other, _ in cover.items { one == other or labels.get(one) != labels.get(other) }
  }
}

fn labeled(cover: Cover, labels: Map<Text, Name>) -> Cover {
  claim identical(result, Cover { ..cover, items: result.items })
  claim every name, _ in cover.items { labels.has(name) }
  claim if keeps_apart(labels, cover) {
    result.items.values() == cover.items.values()
      and every name, item in cover.items { result.items.get(labels[name]) == item }
  }

  var items = Map<Name, Item>()
  for i in 0..cover.items.size {
    invariant if keeps_apart(labels, cover) {
      items.size == i and every j in 0..i {
        labels.get(cover.items.key_at(j)) == items.key_at(j)
          and items.value_at(j) == cover.items.value_at(j)
      }
    }

    items[labels[cover.items.key_at(i)]] = cover.items.value_at(i)
  }

  Cover { ..cover, items }
}

fn covers_both(year: Year, one: Str, other: Str) -> Bool {
  claim result == any day in year.term.first..=year.term.last {
    cover = year.cover_on(day)
    not cover.is_canceled and cover.items.has(one) and cover.items.has(other)
  }

  for day in year.term.first..=year.term.last {
    cover = year.cover_on(day)
    if not cover.is_canceled and cover.items.has(one) and cover.items.has(other) { return true }
  }

  false
}

// What each of the year's items is shown as. Of two that have one name now, the last to take it
// keeps it, and the other is marked if they were ever covered together.
fn labels_for(year: Year, aliases: Map<Text, Alias>, in_use: [Text]) -> Map<Text, Name> {
  claim every one, label in result {
    every other, its in result {
      one == other or label != its or not covers_both(year, one, other)
    }
  }

  claim every name, label in result {
    aliases.has(name) and (label == aliases[name].spelling() or has_a_namesake(name, aliases, year))
  }

  spellings = aliases.map((_, alias) => alias.spelling())
  var labels = Map<Text, Name>()
  names = aliases.keys().sorted_by(it => aliases[it].takers.size)
  for done, name in names {
    invariant every one, _ in labels { names[..done].has(one) }
    invariant every one, label in labels {
      aliases.has(one)
        and (label == aliases[one].spelling()
          or (has_a_namesake(one, aliases, year) and not spellings.has(label)))
    }

    wanted = aliases[name].spelling()
    is_taken = labels.any((other, label) => label == wanted and covers_both(year, name, other))
    prove spellings.has(wanted)
    prove every other, label in labels {
      label != wanted or (other != name and aliases[other].spelling() == wanted)
    }

    prove not is_taken or has_a_namesake(name, aliases, year)
    labels[name] = if is_taken {
      spare_name(wanted, in_use + spellings + labels.values())
    } else {
      wanted
    }
  }

  labels
}

// Only a name of over 200 bytes is cut short, to leave room for the mark.
fn spare_name(name: Name, taken: [Text]) -> Name {
  claim not taken.has(result)

  var spare: Name = "{name.first_bytes(200)} (another item)", count = 1
  while taken.has(spare) {
    count += 1
    spare = "{name.first_bytes(200)} (another item {count})"
  }

  spare
}
