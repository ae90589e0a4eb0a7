// What a slip of the hand or a paste from an email can put in a name, without showing.
const gaps: List<Text> = [" ", "  ", "\t", "\u{a0}", " \u{a0}", "\u{202f}", " \u{200b} "]
const unseen: List<Text> = ["", "\u{200b}", "\u{ad}", "\u{200e}", "\u{2060}", "\u{feff}"]
const known: List<Text> = ["Road bikes", "Roadbike", "Vélo rouge", "Road bike"]

test "a name that reads the same as an item's means that item" {
  (gap, hidden) = (gaps[each(0..gaps.size)], unseen[each(0..unseen.size)])
  expect spelled_as_before("{hidden}ro{hidden}AD{gap}bike{hidden}", known) == "Road bike"
  expect spelled_as_before("ve\u{301}lo{gap}{hidden}Rouge", known) == "Vélo rouge"
  expect spelled_as_before("Road bike", ["Road{gap}bi{hidden}ke"]) == "Road{gap}bi{hidden}ke"
}

test "a name that reads differently is another item" {
  for name in ["Velo rouge", "Road bike 2", "Road-bike", "Ro ad bike"] {
    expect spelled_as_before(name, known) == name
  }
}

test "a name with nothing to see is no name" {
  (gap, hidden) = (gaps[each(0..gaps.size)], unseen[each(0..unseen.size)])
  expect read_name("{hidden}{gap}{hidden}", "the name") fails Gap { message: "Enter the name." }
}
