// What's shown at an address that names nothing, or no longer names what it did.

pub view Missing(what: Str) {
  <title>"Not found · Hindsight"</title>
  <div class="empty">
    <h1>"There's no such {what}."</h1>
    <a href="/">"Back to the register"</a>
  </div>
}

pub view Outdated(number: Int) {
  <title>"Out of date · Hindsight"</title>
  <div class="empty">
    <h1>"This link is out of date."</h1>
    <a href="/policies/{number}">"See the policy as it is now"</a>
  </div>
}
