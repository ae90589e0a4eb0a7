part of history

proof fn filters_to_a_slice(changes: [Change], from: Size, to: Size, term: Term) {
  require from <= to <= changes.size
  require every i, change in changes { term.has(change.effective) == (from <= i < to) }
  claim changes.filter(it => term.has(it.effective)) == changes[from..to]

  if changes.size == 0 { return }
  last = changes.size - 1
  filters_to_a_slice(changes[..last], min(from, last), min(to, last), term)
}
