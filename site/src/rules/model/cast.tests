// A slow model of which item is which. Each has a number for good, whatever it's called.

// `queue` has the items in the order that they last took a name.
pub type Cast { names: List<Text> = [], queue: List<Size> = [] }

pub fn Cast.new() -> Cast { Cast {} }

fn are_alike(one: Str, other: Str) -> Bool {
  one.lower_ascii().words().list() == other.lower_ascii().words().list()
}

// A name means the last item to have taken it, however it's spelled, or else a new one.
pub fn Cast.meet(edit self, name: Text) -> Size {
  if @queue.last_where(item => are_alike(@names[item], name)) is some(item) {
    @names[item] = name
    return item
  }

  @queue.push(@names.size)
  @names.push(name)
  @names.size - 1
}

// Returns the item whose name that was.
pub fn Cast.fix(edit self, wrong: Text, right: Text) -> Size {
  item = @meet(wrong)
  @names[item] = right
  @queue.retain(other => other != item)
  @queue.push(item)
  item
}

// It's spelled as the last item to take it has it.
pub fn Cast.name_of(self, item: Size) -> Text { @names[@takers_of(item).last() else item] }

// The items that have taken this one's name since it did.
pub fn Cast.takers_of(self, item: Size) -> List<Size> {
  place = @queue.find(item) else panic("there's no such item")
  @queue[place + 1..].filter(other => are_alike(@names[other], @names[item]))
}
