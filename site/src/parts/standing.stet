// A badge that says whether a policy gives cover today.
import ../rules/history { History }
import ../rules/term { Day }

pub table Standing | label: Str    | tone: Literal {
  in_force         | "In force"    | "success"
  not_started      | "Not started" | ""
  canceled         | "Canceled"    | "danger"
  expired          | "Expired"     | ""
}

pub fn standing_of(history: History, today: Day) -> Standing {
  if history.cover_on(max(today, history.terms.opening.first)).is_canceled { return :canceled }
  if today < history.terms.opening.first { return :not_started }
  if today > history.terms.latest().last { :expired } else { :in_force }
}

pub view StandingBadge(standing: Standing) {
  <span class="badge {standing.tone}">{standing.label}</span>
}
