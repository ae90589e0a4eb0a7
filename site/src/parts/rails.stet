// A policy's two clocks. The upper rail has the documents, where they were issued, and the lower
// one has the changes, where they took effect. So a late change's line slants back under the
// others.
import ../rules/history { Change }
import ../rules/term { Day, Term }
import ../words { Voice }
import ./edit_icon { EditIcon }
import ./scale { middle_of }

// Documents that would overlap share a marker.
data Marker { day: Day, first: Int, last: Int }

fn markers(term: Term, issued: [Day]) -> List<Marker> {
  var found = List<Marker>()
  for i, issued_on in issued {
    day = term.nearest(issued_on)
    if edit found.last() is some(marker) and day - marker.day < 7 {
      marker.last = i + 1
    } else {
      found.push(Marker { day, first: i + 1, last: i + 1 })
    }
  }

  found
}

// `issued` has the date of each document. The changes in `raised` are waiting for a decision.
pub view Rails(
  term: Term,
  issued: List<Day>,
  changes: List<Change>,
  voice: Voice,
  raised: List<Change> = [],
) {
  live all_changes = changes + raised

  fn reported(change: Change) -> Day { issued.get(change.document - 1) else change.effective }

  <div class="track rails">
    <svg viewBox="0 0 100 100" preserveAspectRatio="none" aria-hidden="true">
      for i, change in @all_changes key i {
        (from, to) = (middle_of(term, reported(change)), middle_of(term, change.effective))
        <path
          class.late={reported(change) > change.effective}
          d="M {from} 0 C {from} 75 {to} 25 {to} 100"
        />
      }
    </svg>
    for marker in markers(term, issued) key marker.first {
      <span class="document-marker" style.left="{middle_of(term, marker.day)}%">
        if marker.first == marker.last { "{marker.first}" } else { "{marker.first}–{marker.last}" }
      </span>
    }
    for i, change in @all_changes key i {
      <span
        class="change-marker"
        class.late={reported(change) > change.effective}
        class.raised={i >= changes.size}
        style.left="{middle_of(term, change.effective)}%"
        title={words.describe(change.what, voice)}
      >
        <EditIcon what={change.what}/>
      </span>
    }
  </div>
}
