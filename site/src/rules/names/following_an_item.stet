// What has become of an item's name since a document gave it. A withdrawn item leaves its name
// free, so it may be entered again in another spelling, or a fix may give it to another item.
import ../cover { Name, as_it_reads }
import ../document { Document }
import ./applying_a_fix { NameFix }

// `reading` is how the name reads. `takers` has the spelling of each other item that a fix has
// since given this name, and that no fix has taken it from. A name means the last item to take it.
pub data Alias { name: Name, reading: Text, takers: List<Name> = [] }

fn Alias.new(name: Name) -> Alias { Alias { name, reading: as_it_reads(name) } }

// How the name is spelled now.
pub fn Alias.spelling(self) -> Name { @takers.last() else @name }

// `reading` is how the fix's right name reads.
fn Alias.after(self, fix: NameFix, reading: Text) -> Alias {
  // The item that's fixed has its new name, and no other item's is altered.
  claim result.name == if @name == fix.wrong and @takers.is_empty() { fix.right } else { @name }

  var takers = copy @takers
  if @spelling() == fix.wrong and takers.pop() is none { return Alias { name: fix.right, reading } }
  if @reading == reading { takers.push(fix.right) }
  Alias { name: @name, reading: @reading, takers }
}

// Fixing a name and fixing it back leaves no trace on any item, unless an older history gave that
// item another spelling of the name.
pub proof fn fixing_back_leaves_no_trace(alias: Alias, fix: NameFix) {
  spec wrong = as_it_reads(fix.wrong)
  spec right = as_it_reads(fix.right)

  require alias.reading == as_it_reads(alias.name)
  require every taker in alias.takers { as_it_reads(taker) == alias.reading }
  require alias.reading != wrong or alias.spelling() == fix.wrong

  claim alias.after(fix, right).after(NameFix { wrong: fix.right, right: fix.wrong }, wrong)
    == alias
}

// `later` are the documents that have been issued since the one that gave these names.
pub fn aliases_of(names: [Text], later: [Document]) -> Map<Text, Alias> {
  var aliases = Map.of(names, name => (name, Alias(name)))
  for document in later { follow(edit aliases, document) }

  aliases
}

// Each is under the number of a document that raised a change to the item, and the name that it
// used.
pub type RaisedItems = Map<(Int, Text), Alias>

pub fn raised_items(documents: [Document]) -> RaisedItems {
  var aliases: RaisedItems = Map()
  for i, document in documents {
    follow(edit aliases, document)
    for decision in document.decisions {
      if decision.change.what.item() is some(name) { aliases[(i + 1, name)] = Alias(name) }
    }
  }

  aliases
}

pub fn follow<K: Key>(edit aliases: Map<K, Alias>, document: Document) {
  if aliases.is_empty() { return }
  if document.fix is some(fix) {
    reading = as_it_reads(fix.right)
    for _, edit alias in aliases { alias = alias.after(fix, reading) }
  }

  for change in document.brought_back { respell(edit aliases, change.what.item(), document) }
  respell(edit aliases, document.entered?.what.item(), document)
}

// An older history can have two names that read the same, and each of those stays itself.
fn respell<K: Key>(edit aliases: Map<K, Alias>, item: Text?, document: Document) {
  name = item else return
  reading = as_it_reads(name)
  for _, edit alias in aliases {
    if alias.reading != reading or alias.spelling() == name { continue }
    if document.history.item_names().has(alias.spelling()) { continue }
    if edit alias.takers.last() is some(taker) { taker = name } else { alias.name = name }
  }
}
