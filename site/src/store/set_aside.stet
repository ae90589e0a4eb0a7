// The text of a damaged register, which is kept here once something else is saved in its place.
import ./area { register_key }

// The slot uses this key too, if it's the one that saves over the text.
const key = "{register_key}.unread"

// Returns false if there's no room.
internal fn keep(damaged: Text?) -> Bool { Storage.set(area.chosen, key, damaged) }

internal fn text() -> Text? { Storage.get(area.chosen, key) }

// It shares the register's 5 MB, and may leave too little of it.
pub fn erase() { _ = Storage.set(area.chosen, key, none) }
