part of request

proof fn withdraws_at_most_one(lines: [Line], withdrawn: Size?) {
  spec others = were_in(lines)

  require every at, line in others { (line.role is :withdrawn) == (withdrawn == at) }

  claim in_role(lines, :withdrawn)
    == if withdrawn is some(at) and at < others.size { [others[at].mark.change] } else { [] }

  if lines.size > 0 { withdraws_at_most_one(lines[..lines.size - 1], withdrawn) }
}

proof fn replayed_in_date_order(lines: [Line]) {
  require is_by_date(lines)
  claim is_in_date_order(to_replay(lines))
  claim every change in to_replay(lines) {
    any line in lines { line.mark.change == change }
  }

  if lines.size > 0 { replayed_in_date_order(lines[..lines.size - 1]) }
}
