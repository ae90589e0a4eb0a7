// The page's state: the register, which is saved in the browser. Other files can
// change the register only by calling the functions here.
import json
import page { StorageArea }
import storage
import ./calendar
import ./examples { examples }
import ./rules/cover { Cover }
import ./rules/name_fix { NameFix }
import ./rules/policy { Policy }
import ./rules/rates { Rates }
import ./rules/register { Register }
import ./rules/replay { Answers }
import ./rules/request { Request }
import ./rules/term { Day, Term }
import ./saved { Saved }

// The browser wouldn't store a change, so it wasn't made.
pub data Unsaved {}

const storage_key = "hindsight"

// Text that can't be read is moved here at the next save, whether by `save` or by the slot.
const set_aside_key = "{storage_key}.unread"

var area = choose_area()

// Loading prices every document again, so the slot is spared reading back what `save` has stored.
var last_stored: (Text, Saved)? = none

live store = storage.slot(
  storage_key,
  Saved { register: Register() },
  from_text: read_saved,
  area: @area,
  shows_notice: false,
)

fn read_saved(text: Str) -> Saved? {
  if @last_stored is some((stored, value)) and stored == text { return value }
  json.try_decode<Saved>(text)
}

pub live everything = @store.value
pub live register = @store.value.register
pub live reports = @store.value.reports
pub live is_unreadable = @store.is_unreadable

// Only the examples, or a register that has just replaced another, can be shown without being
// saved.
pub live has_save_failed = @store.has_failed

// A killed browser can lose the last minute of `:local`, where the page's earlier versions saved,
// but not of `:unsent`. So an older register is moved there, and stays put only if that fails.
fn choose_area() -> StorageArea {
  if Storage.get(:unsent, storage_key) is not none { return :unsent }
  older = Storage.get(:local, storage_key) else return :unsent

  // There may not be room for two copies.
  if not Storage.set(:local, storage_key, none) { return :local }
  if Storage.set(:unsent, storage_key, older) { return :unsent }
  _ = Storage.set(:local, storage_key, older)
  :local
}

// The examples are saved at once, since their documents would otherwise be dated anew at each
// visit.
task start_with_examples {
  if @store.found is none and not @store.is_unreadable { @store.set(examples(calendar.today)) }
}

// Makes a change to the newest register, or fails and leaves that as it was. The slot would keep a
// value that it couldn't store, and stop following other tabs, so it's given only what's been
// stored.
fn save<R: Owned, E>(make_change: fn(edit Saved) -> R fails E) -> R fails E | Unsaved {
  // An unsaved replacement goes through the slot, which won't save it over another tab's work.
  if @store.has_failed {
    @store.change(_ => {})
  }

  if @store.has_failed { fail Unsaved {} }

  text = Storage.get(@area, storage_key)
  @store.read_again()
  var next = copy @store.value
  outcome = make_change(edit next)
  if @store.is_unreadable and not Storage.set(@area, set_aside_key, text) { fail Unsaved {} }
  stored = json.encode(next)
  if not Storage.set_if_unchanged(@area, storage_key, text, stored) { fail Unsaved {} }
  @last_stored = (stored, next)
  @store.read_again()
  outcome
}

// Saves a change that issues a document, which is dated today.
fn issue<R: Owned, E>(add_document: fn(edit Saved, Day) -> R fails E) -> R fails E | Unsaved {
  today = calendar.catch_up()
  save(it => add_document(edit it, today))
}

// Issues a new policy's first document, and returns the policy's number.
pub fn open_policy(term: Term, cover: Cover) -> Int {
  issue((it, today) => it.register.open(term, cover, today))
}

// Issues a policy's next document. It fails if the policy is no longer as `seen`.
pub fn amend(number: Int, seen: Policy, request: Request, answers: Answers, clears_report: Bool) {
  issue((it, today) => {
    it.register.amend(number, seen, request, answers, today)
    if clears_report { it.clear_report(number) }
  })
}

// Issues a policy's renewal. It fails if the policy is no longer as `seen`, or if these are no
// longer the rates.
pub fn renew(number: Int, seen: Policy, rates: Rates) {
  issue((it, today) => it.register.renew(number, seen, rates, today))
}

// Issues the document that fixes an item's name, and fixes it in a waiting report too. It fails if
// the policy is no longer as `seen`, or with what's in the way.
pub fn fix_name(number: Int, seen: Policy, fix: NameFix) {
  issue((it, today) => {
    it.register.fix_name(number, seen, fix, today)
    it.fix_name_in_report(number, fix)
  })
}

pub fn set_rates(rates: Rates) { save(it => it.register.rates = rates) }

pub fn clear_report(number: Int) { save(it => it.clear_report(number)) }

// This is the only way that a document can leave the register. `seen` is the register that the
// administrator agreed to lose, and it returns false if another tab has changed that since.
pub fn replace_everything(seen: Register, replacement: Saved) -> Bool {
  if replace_damaged(replacement) { return true }
  @store.change(it => {
    is_as_seen = it.register == seen
    if is_as_seen { it = copy replacement }
    is_as_seen
  })
}

// The slot won't save over damaged text unless there's room for a copy of it, and takes an empty
// register for no change. So this writes first, and then keeps the text if it can.
fn replace_damaged(replacement: Saved) -> Bool {
  text = Storage.get(@area, storage_key) else return false
  if json.try_decode<Saved>(text) is not none { return false }
  if not Storage.set(@area, storage_key, json.encode(replacement)) { return false }
  _ = Storage.set(@area, set_aside_key, text)
  @store.set(replacement)
  true
}

// The text of the last saved register that couldn't be loaded.
pub fn read_damaged() -> Text? {
  Storage.get(@area, if @is_unreadable { storage_key } else { set_aside_key })
}

// What's been set aside shares the register's 5 MB, and may leave too little of it.
pub fn erase_set_aside() { _ = Storage.set(@area, set_aside_key, none) }
