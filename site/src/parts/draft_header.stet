// The top of a screen on which a policy's next document is prepared.
import icons { Icon }
import ../calendar
import ../rules/history { History }
import ../words

pub view DraftHeader(title: Str, number: Int, history: History) {
  <title>"{title} · Hindsight"</title>
  <header>
    <hgroup>
      <h1>{title}</h1>
      <p>
        "{history.cover_on(calendar.today).holder} · No. {number} · {words.terms(history.terms)}"
      </p>
    </hgroup>
    <a class="back" href="/policies/{number}">
      <Icon name={icons.arrow_left}/>"Back without issuing"
    </a>
  </header>
}
