// Putting an item's name right. The name was wrong all along, so a fix has no date.
import ./cover { Cover, Edit, Item, Name }
import ./history { Change }

pub data NameFix { wrong: Name, right: Name }

pub fn NameFix.in_name(self, name: Name) -> Name {
  if name == @wrong { @right } else { name }
}

pub fn NameFix.in_edit(self, what: Edit) -> Edit {
  match what {
    :add(name, item) => :add(@in_name(name), item)
    :revalue(name, value) => :revalue(@in_name(name), value)
    :remove(name) => :remove(@in_name(name))
    else => what
  }
}

pub fn NameFix.in_change(self, change: Change) -> Change {
  Change { ..change, what: @in_edit(change.what) }
}

pub fn NameFix.in_cover(self, cover: Cover) -> Cover {
  proved require not cover.items.has(@right)
  claim is_fixed(result, cover, self)

  Cover { ..cover, items: Map.of(cover.items.keys(), name => (@in_name(name), cover.items[name])) }
}

// The item has its right name, in the same place among the others, and nothing else is altered.
pub spec fn is_fixed(now: Cover, was: Cover, fix: NameFix) -> Bool {
  identical(now, Cover { ..was, items: now.items })
    and now.items.keys() == was.items.keys().map(it => if it == fix.wrong { fix.right } else { it })
    and now.items.values() == was.items.values()
}
