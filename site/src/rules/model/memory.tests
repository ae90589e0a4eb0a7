// A slow model of requests and decisions. It works out its own questions, choices and answers, and
// shares no code with the rules.
import ../cover { Edit, Item, Objection }
import ../history { Change }
import ../rates { Kind, Rates }
import ../replay { Decision }
import ../request { Request }
import ../term { Day }
import ../warnings { Warning }
import ./cast { Cast }
import ./model { Model }

// A day's changes are in the order of their places, and `entered_in` is none for a change that a
// decision put in. `kind` is that of the change's item, when the change last made sense. A change
// is written off if a name was fixed in the belief that it could never come back.
data Record {
  change: Change,
  place: List<Int>,
  entered_in: Int? = none,
  is_in: Bool = true,
  dropped_in: Int? = none,
  is_withdrawn: Bool = false,
  is_written_off: Bool = false,
  kind: Kind? = none,
  item: Size? = none,
}

data Ruling { document: Int, about: Size, instead: List<Size> }

// Every change there has ever been, every decision, and each renewal's first day and rates.
pub type Memory {
  pub readonly opening: Model,
  records: List<Record> = [],
  rulings: List<Ruling> = [],
  renewals: List<(Day, Rates)> = [],
  cast: Cast = Cast(),
}

// What's asked about the change whose turn it is in the replay, and the answer that's chosen.
pub data Question { turn: Size, choices: List<Decision>, answer: Decision }

// What a request comes to. It's refused if the entered change doesn't make sense.
pub data Upshot {
  replayed: List<Change> = [],
  questions: List<Question> = [],
  withdrawn: Change? = none,
  brought_back: List<Change> = [],
  taken_out: List<Change> = [],
  warnings: List<Warning> = [],
  is_refused: Bool = false,
}

pub fn Memory.new(opening: Model) -> Memory { Memory { opening } }

pub fn Memory.renew(edit self, first: Day, rates: Rates) { @renewals.push((first, rates)) }

// Returns false, and does nothing, unless the policy has the item and the right name is free.
pub fn Memory.fix_name(edit self, wrong: Text, right: Text) -> Bool {
  var has_item = @opening.items.has(wrong), is_taken = @opening.items.has(right)
  for i, record in @records {
    if record.change.what is not (:add(name, _) | :revalue(name, _) | :remove(name)) { continue }
    if name == wrong and record.is_in { has_item = true }
    if name == right and @could_be_in(i) { is_taken = true }
  }

  if is_taken or not has_item { return false }
  if @opening.items.swap_remove(wrong) is some(item) { @opening.items[right] = item }
  fixed = @cast.fix(wrong, right)
  for i in 0..@records.size {
    @records[i].is_written_off = @records[i].is_written_off or not @could_be_in(i)
    if @records[i].item != fixed { continue }
    @records[i].change.what = match copy @records[i].change.what {
      :add(_, item) => :add(right, item)
      :revalue(_, value) => :revalue(right, value)
      :remove(_) => :remove(right)
      other => other
    }
  }

  true
}

// Whether this is the name of any item that there has ever been, even a withdrawn one.
pub fn Memory.has_had_item(self, name: Str) -> Bool {
  @records.any(it => it.item is some(item) and @cast.name_of(item) == name)
}

// Whether the record is in the history, or some run of withdrawals could bring it back.
fn Memory.could_be_in(self, index: Size) -> Bool {
  @records[index].is_in or @rulings.any(ruling => {
    if ruling.about != index or ruling.instead.has(index) { return false }
    cause = @records.find_where(it => it.entered_in == ruling.document) else return false
    @could_be_in(cause) and ruling.instead.all(i => @could_be_in(i))
  })
}

// The records that are in the history, in its order.
fn Memory.order(self) -> List<Size> {
  List
    .filled_by(@records.size, i => Size(i))
    .filter(i => @records[i].is_in)
    .sorted_by(i => (@records[i].change.effective, @records[i].place + [Int.max_value()]))
}

pub fn Memory.changes(self) -> List<Change> { @order().map(i => @records[i].change) }

// The changes that were dropped by the time of `earlier` and have stayed out since, and that could
// be entered now but couldn't then.
pub fn Memory.fitting_again(self, earlier: Memory) -> List<Change> {
  var found = List<Change>()
  for i, was in earlier.records {
    now = @records[i]
    if was.dropped_in is none or now.dropped_in != was.dropped_in { continue }
    if @could_enter(now.change) and not earlier.could_enter(was.change) { found.push(now.change) }
  }

  found
}

fn Memory.could_enter(self, change: Change) -> Bool {
  switches = @renewals.map(((first, rates)) => Change {
    effective: first,
    what: :rerate(rates),
    document: 0,
  })

  var model = copy @opening
  for it in (switches + @changes()).sorted_by(it => it.effective) {
    if it.effective > change.effective { break }
    if it.what is :rerate(rates) { model.rates = rates } else { _ = model.make(it.what) }
  }

  model.make(change.what)
}

// The questions get the `picks` in turn, each of which is a position among the choices. A strict
// page is an earlier version, on which a canceled policy took no move or new name.
pub fn Memory.carry_out(
  edit self,
  request: Request,
  picks: [Int],
  document: Int,
  undoes: Bool,
  is_strict: Bool = false,
) -> Upshot {
  var upshot = Upshot {}, place: List<Int> = [document]
  if request.withdrawn is some(position) {
    index = @order()[position]
    withdrawn = copy @records[index]
    @records[index].is_in = false
    @records[index].is_withdrawn = true
    upshot.withdrawn = withdrawn.change
    if request.entered?.effective == withdrawn.change.effective { place = withdrawn.place }

    before = @order()
    if undoes and withdrawn.entered_in is some(earlier) { upshot.warnings = @undo(earlier) }
    after = @order()
    upshot.brought_back = after.filter(i => not before.has(i)).map(i => @records[i].change)
    upshot.taken_out = before.filter(i => not after.has(i)).map(i => @records[i].change)
    upshot.warnings += after.filter(i => not before.has(i)).filter_map(i => @warn_of_return(i))
  }

  if request.entered is some(change) { @keep(Record { change, place, entered_in: document }) }

  upshot.replayed = @changes()
  var model = copy @opening, begun = 0
  for turn, index in @order() {
    while @renewals.get(begun) is some((first, rates))
        and first <= @records[index].change.effective {
      model.rates = rates
      begun += 1
    }

    objection = objection_to(@records[index].change.what, model, is_strict) else {
      @make(index, edit model)
      continue
    }

    if @records[index].entered_in == document { return Upshot { ..upshot, is_refused: true } }
    choices = choices_for(@records[index], objection, model, document)
    answer = choices[picks[upshot.questions.size % picks.size] % choices.size]
    upshot.questions.push(Question { turn, choices, answer })
    @decide(index, answer, edit model, document)
  }

  upshot
}

fn Memory.keep(edit self, take record: Record) {
  if copy record.change.what is (:add(name, _) | :revalue(name, _) | :remove(name)) {
    record.item = @cast.meet(name)
  }

  @records.push(record)
}

// Returns a warning for each decision that it leaves.
fn Memory.undo(edit self, document: Int) -> List<Warning> {
  var left = List<Warning>()
  for ruling in @rulings {
    if ruling.document != document { continue }
    if ruling.instead.any(i => not @records[i].is_in) {
      left.push(:decision_left(@records[ruling.about].change, not @records[ruling.about].is_in))
      continue
    }

    for i in ruling.instead { @records[i].is_in = false }
    if @records[ruling.about].is_written_off { panic("a change came back after all") }
    @records[ruling.about].is_in = true
    @records[ruling.about].dropped_in = none
  }

  left
}

fn Memory.warn_of_return(self, index: Size) -> Warning? {
  ruling = try @rulings.first_where(it => it.about != index and it.instead.has(index))
  cause = try @records.first_where(it => it.entered_in == ruling.document and it.is_withdrawn)
  :cause_gone(@records[index].change, cause.change)
}

fn Memory.make(edit self, index: Size, edit model: Model) {
  what = copy @records[index].change.what
  if what is (:revalue(name, _) | :remove(name)) { @records[index].kind = model.items[name].0 }
  if not model.make(what) { panic("the model chose a senseless change") }
}

// A replacement takes the place of the raised change, and a reinstatement goes just before it.
fn Memory.decide(edit self, about: Size, decision: Decision, edit model: Model, document: Int) {
  is_kept = decision.instead.size == 2
  @records[about].is_in = is_kept
  if decision.instead.is_empty() { @records[about].dropped_in = document }
  var instead = List<Size>()
  if decision.instead.first() is some(change) {
    var place = copy @records[about].place
    if is_kept { place.push(document) }
    instead.push(@records.size)
    @keep(Record { change, place })
  }

  if is_kept { instead.push(about) }
  for index in instead { @make(index, edit model) }
  @rulings.push(Ruling { document, about, instead })
}

fn objection_to(what: Edit, model: Model, is_strict: Bool) -> Objection? {
  if is_strict and not model.is_on and what is not :reinstate { return :policy_canceled }
  var tried = copy model
  if tried.make(what) { return none }
  match what {
    :move(_) | :rename(_) => :no_effect
    _ if not model.is_on => :policy_canceled
    :add(_, _) => :item_already_covered
    :revalue(name, _) | :remove(name) if not model.items.has(name) => :item_gone
    else => :no_effect
  }
}

fn choices_for(
  record: Record,
  objection: Objection,
  model: Model,
  document: Int,
) -> List<Decision> {
  change = record.change
  others = model.items.filter((_, item) => record.kind == item.0).keys().sorted()
  var ways: List<List<Edit>> = [[]]
  match (objection, change.what) {
    (:item_gone, :revalue(name, value)) => {
      if record.kind is some(kind) { ways.push([:add(name, Item { kind, value })]) }
      for other in others { ways.push([:revalue(other, value)]) }
    }
    (:item_gone, _) => for other in others { ways.push([:remove(other)]) }
    (:item_already_covered, :add(name, item)) => ways.push([:revalue(name, item.value)])
    (:policy_canceled, what) if what is not :cancel => ways.push([:reinstate, what])
    else => {}
  }

  ways.filter(way => make_sense(way, model)).map(way => {
    instead = way.map(what => if what == change.what {
      change
    } else {
      Change { ..change, what, document }
    })

    Decision { change, objection, instead }
  })
}

fn make_sense(edits: [Edit], start: Model) -> Bool {
  var model = copy start
  for what in edits {
    if not model.make(what) { return false }
  }

  true
}
