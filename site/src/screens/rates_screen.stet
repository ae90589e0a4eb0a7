// The screen on which the rates are set.
import widgets/toasts
import ../app { Layout }
import ../desk
import ../forms/rate_sheet { RateSheet, Usd }
import ../rules/rates { Deductible, Kind, Zone }
import ../words

view RatesScreen() at "/rates" in Layout {
  var sheet = RateSheet.of(desk.register.rates)
  var problem: Text? = none

  live saved = RateSheet.of(desk.register.rates)

  // The form follows the saved rates, so that it can't put back what another tab has changed.
  task follow_the_register {
    restart on @saved

    discard()
  }

  fn discard() { (@sheet, @problem) = (@saved, none) }

  fn save() {
    rates = @sheet.to_rates() catch gap {
      @problem = gap.message
      return
    }

    desk.set_rates(rates) catch _ {
      @problem = words.unsaved("The rates", "they're as they were")
      return
    }

    @problem = none
    toasts.show("The rates are saved.", kind: :success)
  }

  <title>"Rates · Hindsight"</title>
  <hgroup class="welcome">
    <h1>"Rates"</h1>
    <p>
      "These are made up, and yours to alter. A policy keeps the rates that it was opened with, until "
      "you renew it, or enter a dated change that switches it to these."
    </p>
  </hgroup>
  <form class="rates" on.submit={save()}>
    <section class="panel">
      <hgroup><h2>"Items"</h2><p>"A year's price for each $1,000 of value."</p></hgroup>
      for i, kind in Kind.all key i {
        <MoneyField label={kind.label} amount={edit @sheet.kinds[i]}/>
      }
    </section>
    <section class="panel">
      <hgroup><h2>"Areas"</h2><p>"Each item's price is scaled by where it's kept."</p></hgroup>
      for i, zone in Zone.all key i {
        <PercentField label={zone.label} percent={edit @sheet.zones[i]}/>
      }
    </section>
    <section class="panel">
      <hgroup><h2>"Deductibles"</h2><p>"It's scaled again by the deductible."</p></hgroup>
      for i, deductible in Deductible.all key i {
        <PercentField
          label={words.dollars(deductible.dollars)}
          percent={edit @sheet.deductibles[i]}
        />
      }
      <hgroup><h2>"Fee"</h2><p>"This is added for each year of cover."</p></hgroup>
      <MoneyField label="Policy fee" amount={edit @sheet.fee}/>
    </section>
    <footer>
      <button class="primary" disabled={@sheet == @saved}>"Save the rates"</button>
      <button type="button" class="ghost" disabled={@sheet == @saved} on.click={discard()}>
        "Discard"
      </button>
      if @problem is some(message) { <p class="objection" role="alert">{message}</p> }
    </footer>
  </form>
}

view MoneyField(label: Str, edit amount: Usd?) {
  <label>
    <span>{label}</span>
    <span class="input">
      <span>"$"</span><input aria-label={label} inputmode="decimal" value={edit @amount}/>
    </span>
  </label>
}

view PercentField(label: Str, edit percent: Int?) {
  <label>
    <span>{label}</span>
    <span class="input">
      <input aria-label={label} inputmode="numeric" value={edit @percent}/><span>"%"</span>
    </span>
  </label>
}
