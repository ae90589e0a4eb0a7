// One account of a policy's year: the cover that it opened with, and its changes in date order.
import json { Json }
import ./cover { Cover, Edit, Name, item_names }
import ./term { Day, Term }
import ./year { Year }

// `document` is the number of the document that first recorded the change.
pub data Change { effective: Day, what: Edit, document: Size }

pub spec fn is_in_date_order(changes: [Change]) -> Bool {
  every j, later in changes {
    every i in 0..j { changes[i].effective <= later.effective }
  }
}

// How many of the changes have taken effect by `day`. A change counts from the start of its day.
pub fn count_by(changes: [Change], day: Int) -> Size {
  proved require is_in_date_order(changes)
  claim result <= changes.size
  claim every i, change in changes { (i < result) == (change.effective <= day) }

  changes.find_where(change => change.effective > day) else changes.size
}

// `covers[i]` is the cover that `changes[i]` was made to, and the last is what they all leave.
pub type History {
  pub readonly term: Term,
  pub readonly changes: List<Change>,
  pub readonly covers: List<Cover>,
}
  claim @covers.size == @changes.size + 1
  claim every i, change in @changes {
    @covers[i].after(change.what) returns _ and @covers[i + 1] == @covers[i].after(change.what)
  }
  claim every change in @changes { @term.has(change.effective) }
  claim is_in_date_order(@changes)
  // Every change makes sense where it stands.
  claim every i, change in @changes {
    @covers[i].objection_to(change.what) returns _ and @covers[i].objection_to(change.what) is none
  }

pub fn History.new(term: Term, opening: Cover) -> History {
  History { term, changes: [], covers: [opening] }
}

pub fn History.opening(self) -> read Cover { @covers[0] }

pub fn History.closing(self) -> read Cover { @covers[@changes.size] }

// Adds a change after all the others, or returns false if it doesn't belong there.
pub fn History.push(edit self, change: Change) -> Bool {
  claim result == (old self).accepts(change)
  claim if result { extends(self, old self, [change]) } else { identical(self, old self) }

  if not @accepts(change) { return false }
  @covers.push(@closing().after(change.what))
  @changes.push(change)
  true
}

// Whether `later` is `earlier` with these changes added at its end.
pub spec fn extends(later: History, earlier: History, added: [Change]) -> Bool {
  later.term == earlier.term
    and later.changes == earlier.changes + added
    and every i, cover in earlier.covers { identical(later.covers[i], cover) }
}

fn History.accepts(self, change: Change) -> Bool {
  is_in_order = @changes.last() is not some(last) or last.effective <= change.effective
  is_in_order and @term.has(change.effective) and @closing().objection_to(change.what) is none
}

pub fn History.cover_on(self, day: Int) -> read Cover { @covers[count_by(@changes, day)] }

// The items that are on the policy at any time, in the order that they came.
pub fn History.item_names(self) -> List<Text> { item_names(@covers) }

pub fn History.year(self) -> Year { Year.of(@term, @changes, @covers) }

pub fn History.premium(self) -> Int {
  // So a policy's refunds can never come to more than its charges.
  claim result >= 0

  @year().premium()
}

// Once an item has been removed, no history revalues it or removes it again, unless it was added
// back in between.
pub proof fn nothing_is_done_to_a_gone_item(
  history: History,
  name: Name,
  removal: Size,
  later: Size,
) {
  require removal < later < history.changes.size
  require history.changes[removal].what == :remove(name)
  require every i in removal..later {
    not (history.changes[i].what is :add(added, _) and added == name)
  }

  claim not history.covers[later].items.has(name)
  claim history.changes[later].what is not (:revalue(item, _) | :remove(item)) or item != name

  previous = later - 1
  if previous > removal {
    nothing_is_done_to_a_gone_item(history, name, removal, previous)
  }

  prove not history.covers[previous].after(history.changes[previous].what).items.has(name)
}

pub data SavedHistory { term: Term, opening: Cover, changes: List<Change> }
pub SavedHistory is Json

// Loading makes the changes again one at a time, so it rejects a history that makes no sense.
pub History is StandIn {
  fn stand_in(self) -> SavedHistory {
    SavedHistory { term: @term, opening: @opening(), changes: @changes }
  }

  fn from_stand_in(take saved: SavedHistory) -> History? {
    claim if result is some(history) { history.stand_in() == saved }

    var history = History(saved.term, saved.opening)
    for change in saved.changes {
      if not history.push(change) { return none }
    }

    history
  }
}
