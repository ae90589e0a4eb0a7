// The form for a change. It has no button, since the replay beside it follows each key.
import time
import ../desk
import ../rules/history { History }
import ./entry { Entry, Sort }
import ./shared_fields { DeductibleField, KindField, ValueField, ZoneField }

pub view EntryForm(history: History, edit entry: Entry) {
  // Enter doesn't issue the document, which can't be taken back. It only goes on to the replay.
  <form on.submit={Window.focus("replay")}>
    <label>
      "What happened"
      <select value={edit @entry.sort}>
        for sort in Sort.all { <option value={sort.name}>{sort.label}</option> }
      </select>
    </label>
    <label>
      "Took effect on"
      <input
        type="date"
        min="{time.Date.from_day_number(history.terms.opening.first)}"
        max="{time.Date.from_day_number(history.terms.latest().last)}"
        value={edit @entry.date}
      />
    </label>
    match @entry.sort {
      :move => {
        <label>"New address" <input autocomplete="off" value={edit @entry.street}/></label>
        <ZoneField zone={edit @entry.zone}/>
      }
      :add => {
        <label>"Item's name" <input autocomplete="off" value={edit @entry.new_item}/></label>
        <KindField kind={edit @entry.kind}/>
        <ValueField dollars={edit @entry.value}/>
      }
      :revalue => {
        <ItemField history={history} item={edit @entry.item}/>
        <ValueField dollars={edit @entry.value}/>
      }
      :remove => <ItemField history={history} item={edit @entry.item}/>
      :set_deductible => <DeductibleField deductible={edit @entry.deductible}/>
      :rename => <label>"New name" <input autocomplete="off" value={edit @entry.holder}/></label>
      :rerate if @entry.rates != desk.register.rates => <p class="muted">
        "The rates have been altered since this change was begun. It keeps the earlier ones."
      </p>
      :rerate => <p class="muted">
        "From that day to the end of its year, the policy is priced by the new rates."
      </p>
      :cancel => <p class="muted">"That's the first day with no cover, and with nothing to pay."</p>
      :reinstate => <p class="muted">
        "The cover starts again that day as it was left, apart from any move or new name since."
      </p>
    }
  </form>
}

view ItemField(history: History, edit item: Text) {
  <label>
    "Item"
    <select value={edit @item}>
      <option value="">"Choose…"</option>
      for name in history.item_names() { <option value={name}>{name}</option> }
    </select>
  </label>
}
