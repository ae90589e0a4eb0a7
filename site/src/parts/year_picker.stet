// The choice of one of a policy's years.
import ../rules/terms { Terms }
import ../words

pub view YearPicker(terms: Terms, year: Size, on.pick: Size) {
  <select class="year-picker" aria-label="Policy year" value={year} on.change={on.pick(value)}>
    for index in 0..terms.count() {
      <option value="{index}">{words.dated_year(index, terms.at(index))}</option>
    }
  </select>
}
