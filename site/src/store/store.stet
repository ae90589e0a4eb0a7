// Keeps the register in the browser, and the same in every tab.
//
// Stet's slot loads it and follows the other tabs. But the slot shows a value even if it couldn't
// store it, and follows them no more. That suits only the examples and a replacement, which are
// worth showing unsaved. Everything else goes through `write`, which stores first.
import json
import storage
import ../calendar
import ../examples { examples }
import ../rules/register { Register }
import ../saved { Saved }
import ./area { register_key }
import ./set_aside

// The browser wouldn't store a change, so it wasn't made.
pub data Unsaved {}

// Loading prices every document again, so it's skipped for the text that this tab has just written.
var last_written: (Text, Saved)? = none

fn load(text: Str) -> Saved? {
  if @last_written is some((written, value)) and written == text { return value }
  json.try_decode<Saved>(text)
}

live slot = storage.slot(
  register_key,
  Saved { register: Register() },
  from_text: load,
  area: area.chosen,
  shows_notice: false,
)

pub live contents = @slot.value
pub live is_damaged = @slot.is_unreadable
pub live is_unsaved = @slot.has_failed

fn stored_text() -> Text? { Storage.get(area.chosen, register_key) }

// Stores a value in place of the text `over`, and then shows it. Returns false, and does neither,
// if there's no room or that text is no longer there.
fn write(value: Saved, over: Text?) -> Bool {
  text = json.encode(value)
  if not Storage.set_if_unchanged(area.chosen, register_key, over, text) { return false }
  @last_written = (text, value)
  if @is_unsaved { @slot.set(value) } else { @slot.read_again() }
  true
}

// Brings the tab and the storage into step, and returns the text that they agree on. It fails if
// what's shown still can't be saved, as the slot won't save that over another tab's work.
fn get_in_step() -> Text? {
  if @is_unsaved {
    @slot.change(_ => {})
  }

  if @is_unsaved { fail Unsaved {} }
  text = stored_text()
  @slot.read_again()
  text
}

// Makes a change to the newest register, or fails and leaves that as it was.
pub fn save<R: Owned, E>(make_change: fn(edit Saved) -> R fails E) -> R fails E | Unsaved {
  text = get_in_step()
  var next = copy @contents
  outcome = make_change(edit next)
  if @is_damaged and not set_aside.keep(text) { fail Unsaved {} }
  if not write(next, text) { fail Unsaved {} }
  outcome
}

// This is the only way that a document can leave the register. `seen` is the register that the
// administrator agreed to lose, and it returns false if another tab has changed that since.
pub fn replace_everything(seen: Register, replacement: Saved) -> Bool {
  // Damaged text is replaced even if there's no room for a copy of it.
  if stored_text() is some(text) and load(text) is none and write(replacement, text) {
    _ = set_aside.keep(text)
    return true
  }

  @slot.change(it => {
    is_as_seen = it.register == seen
    if is_as_seen { it = copy replacement }
    is_as_seen
  })
}

// The text of the last saved register that couldn't be loaded.
pub fn damaged_text() -> Text? {
  if @is_damaged { stored_text() } else { set_aside.text() }
}

// The examples are saved at once, since their documents would otherwise be dated anew at each
// visit.
task start_with_examples {
  if @slot.found is none and not @is_damaged { @slot.set(examples(calendar.today)) }
}
