// What an administrator can do to the register. Each of these is saved at once, or else fails with
// Unsaved and does nothing. package.stet lets no other file save a change.
import ./calendar
import ./rules/cover { Cover }
import ./rules/names/applying_a_fix { NameFix }
import ./rules/policy { Policy }
import ./rules/rates { Rates }
import ./rules/replay { Answers }
import ./rules/request { Request }
import ./rules/term { Day, Term }
import ./saved { Saved }
import ./store/store { Unsaved, save }

pub live register = store.contents.register
pub live reports = store.contents.reports

// Says which document has just been issued, and what it charged or refunded.
pub data Receipt { policy: Int, document: Size, adjustment: Int }

// `add_document` is given today's date, and returns the number of the policy that it added to.
fn issue<E>(add_document: fn(edit Saved, Day) -> Int fails E) -> Receipt fails E | Unsaved {
  today = calendar.catch_up()
  save(it => {
    number = add_document(edit it, today)
    policy = it.register.policy(number) else panic("a document was issued on no policy")
    Receipt {
      policy: number,
      document: policy.documents.size,
      adjustment: policy.latest().adjustment,
    }
  })
}

// Issues a new policy's first document.
pub fn open_policy(term: Term, cover: Cover) -> Receipt {
  issue((it, today) => it.register.open(term, cover, today))
}

// Issues a policy's next document. It fails if the policy is no longer as `seen`.
pub fn amend(
  number: Int,
  seen: Policy,
  request: Request,
  answers: Answers,
  clears_report: Bool,
) -> Receipt {
  issue((it, today) => {
    it.register.amend(number, seen, request, answers, today)
    if clears_report { it.clear_report(number) }
    number
  })
}

// Issues a policy's renewal. It fails if the policy is no longer as `seen`, or if these are no
// longer the rates.
pub fn renew(number: Int, seen: Policy, rates: Rates) -> Receipt {
  issue((it, today) => {
    it.register.renew(number, seen, rates, today)
    number
  })
}

// Issues the document that fixes an item's name, and fixes it in a waiting report too. It fails if
// the policy is no longer as `seen`, or with what's in the way.
pub fn fix_name(number: Int, seen: Policy, fix: NameFix) -> Receipt {
  issue((it, today) => {
    it.register.fix_name(number, seen, fix, today)
    it.fix_name_in_report(number, fix)
    number
  })
}

pub fn set_rates(rates: Rates) { save(it => it.register.rates = rates) }

pub fn clear_report(number: Int) { save(it => it.clear_report(number)) }
