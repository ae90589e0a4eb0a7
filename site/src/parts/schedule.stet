// What a cover insures, and what each part of it costs for a year.
import ../rules/cover { Cover }
import ../rules/document { Wording }
import ../words

pub view Schedule(cover: Cover, wording: Wording) {
  <p>
    "At {words.address(cover.address)}, with a deductible of {words.dollars(cover.deductible.dollars)}."
  </p>
  <dl class="lines schedule">
    for name, item in cover.items {
      <div>
        <dt>"{words.item(name, item.kind, wording)}, insured for {words.dollars(item.value)}"</dt>
        <dd>"{words.money(cover.price_of(item))} a year"</dd>
      </div>
    }
    <div><dt>"Policy fee"</dt><dd>"{words.money(cover.rates.fee)} a year"</dd></div>
  </dl>
}
