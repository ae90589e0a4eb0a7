// The sum that ends in a charge or a refund.
import ../words
import ./amount { tone_of }

pub view Settlement(premium: Int, adjustment: Int) {
  <dl class="settlement">
    <div><dt>"Premium for the year"</dt><dd>{words.money(premium)}</dd></div>
    <div><dt>"Billed before this"</dt><dd>{words.money(premium - adjustment)}</dd></div>
    <div class="total {tone_of(adjustment)}">
      <dt>
        if adjustment > 0 { "Charge" } else if adjustment < 0 { "Refund" } else { "Nothing to pay" }
      </dt>
      <dd>{words.money(adjustment.abs())}</dd>
    </div>
  </dl>
}
