// What has become of an item's name since a document gave it. A withdrawn item leaves its name free,
// so a later fix of that name may be about another item.
import ./cover { Name }
import ./document { Document }
import ./name_fix { NameFix }

// `takers` is how many other items a fix has since given this name, and no fix has taken it from. A
// name always means the last item to take it.
pub data Alias { name: Name, takers: Size = 0 }

fn Alias.after(self, fix: NameFix) -> Alias {
  if @name == fix.right { return Alias { ..self, takers: @takers + 1 } }
  if @name != fix.wrong { return self }
  if @takers == 0 { Alias { name: fix.right } } else { Alias { ..self, takers: @takers - 1 } }
}

// `later` are the documents that have been issued since the one that gave these names.
pub fn aliases_of(names: [Text], later: [Document]) -> List<Alias> {
  claim result.size == names.size

  var aliases = names.map(name => Alias { name })
  for document in later {
    if document.fix is some(fix) { aliases = aliases.map(alias => alias.after(fix)) }
  }

  aliases
}
