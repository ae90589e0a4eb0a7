// A charge or a refund, in the color that the page always gives it.
import ../words

pub fn tone_of(cents: Int) -> Literal {
  if cents > 0 { "charge" } else if cents < 0 { "refund" } else { "even" }
}

pub view Amount(cents: Int) {
  <span class="amount {tone_of(cents)}">{words.signed_money(cents)}</span>
}
