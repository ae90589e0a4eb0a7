// Putting an item's name right. The name was wrong all along, so a fix has no date.
import ../cover { Cover, Edit, Item, Name }
import ../history { Change }

pub data NameFix { wrong: Name, right: Name }

pub fn NameFix.in_name(self, name: Name) -> Name {
  if name == @wrong { @right } else { name }
}

pub fn NameFix.in_edit(self, what: Edit) -> Edit {
  match what {
    :add(name, item) => :add(@in_name(name), item)
    :revalue(name, value) => :revalue(@in_name(name), value)
    :remove(name) => :remove(@in_name(name))
    else => what
  }
}

pub fn NameFix.in_change(self, change: Change) -> Change {
  claim result.effective == change.effective and result.document == change.document
  claim if change.what.item() == @wrong { result.what.item() == @right } else { result == change }

  Change { ..change, what: @in_edit(change.what) }
}

pub fn NameFix.in_cover(self, cover: Cover) -> Cover {
  proved require not cover.items.has(@right)
  claim is_fixed(result, cover, self)

  // The item keeps its place among the others.
  claim result.items.keys() == cover.items.keys().map(name => @in_name(name))
    and result.items.values() == cover.items.values()

  var items = Map<Name, Item>()
  for i in 0..cover.items.size {
    invariant items.size == i and every j in 0..i {
      items.key_at(j) == @in_name(cover.items.key_at(j))
        and items.value_at(j) == cover.items.value_at(j)
    }

    items[@in_name(cover.items.key_at(i))] = cover.items.value_at(i)
  }

  Cover { ..cover, items }
}

// The item has its right name, and nothing else is altered.
pub spec fn is_fixed(now: Cover, was: Cover, fix: NameFix) -> Bool {
  identical(now, Cover { ..was, items: now.items }) and every name: Name {
    now.items.get(name)
      == if name == fix.right {
        was.items.get(fix.wrong)
      } else if name == fix.wrong {
        none
      } else {
        was.items.get(name)
      }
  }
}
