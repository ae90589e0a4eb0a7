// What's shown at an address that names nothing.

pub view Missing(what: Str) {
  <title>"Not found · Hindsight"</title>
  <div class="empty">
    <h1>"There's no such {what}."</h1>
    <a href="/">"Back to the register"</a>
  </div>
}
