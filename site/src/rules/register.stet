// All the policies, and the rates that a new one or a renewal is given.
import json { Json }
import ./cover { Cover }
import ./document { Refusal }
import ./names/applying_a_fix { NameFix }
import ./names/refusing_a_fix { obstacle_to_fixing }
import ./policy { Policy, keeps_documents }
import ./rates { Rates, standard_rates }
import ./replay { Answers, Decision }
import ./request { Request }
import ./term { Day, Term }

pub const first_policy_number = 1001

// Each policy has its own copy of the rates, so a change to these reprices nothing.
pub type Register { pub readonly policies: List<Policy>, pub rates: Rates }
  // No policy is ever removed, and none loses or alters a document.
  claim every method {
    @policies.size >= old @policies.size
      and every i, policy in old @policies { keeps_documents(policy, @policies[i]) }
  }

pub Register is Json

pub fn Register.new() -> Register { Register { policies: [], rates: standard_rates } }

pub fn Register.policy(self, number: Int) -> read Policy? {
  if number < first_policy_number { return none }
  @policies.get(number - first_policy_number)
}

// Returns the new policy's number.
pub fn Register.open(edit self, term: Term, cover: Cover, today: Day) -> Int {
  claim @policy(result) == Policy(term, cover, today)

  @policies.push(Policy(term, cover, today))
  first_policy_number + @policies.size - 1
}

// `seen` is the policy that the administrator was looking at. Another tab may have added to it
// since, or restored a backup that gives its number to another.
pub fn Register.amend(
  edit self,
  number: Int,
  seen: Policy,
  request: Request,
  answers: Answers,
  today: Day,
) {
  claim every i, other in old @policies {
    first_policy_number + i == number or @policies[i] == other
  }

  // No document is issued on a policy that differs in any way from the one that was seen.
  claim if succeeds { (old self).policy(number) == seen }

  // The policy with that number is amended just as it would be by itself.
  claim match (old self).policy(number) {
    none => fails
    some(was) => {
      trail = was.trail()
      succeeds == (seen == was and was.latest().next(trail, request, answers, today) succeeds)
        and @policy(number)?.documents
          == was.documents
            + if succeeds { [was.latest().next(trail, request, answers, today)] } else { [] }
    }
  }

  if @policy(number) != seen { fail Refusal.out_of_date }
  @policies[number - first_policy_number].amend(request, answers, today)
}

// `seen` and `rates` are what the administrator was looking at, which another tab may have altered.
pub fn Register.renew(edit self, number: Int, seen: Policy, rates: Rates, today: Day) {
  claim every i, other in old @policies {
    first_policy_number + i == number or @policies[i] == other
  }

  // The policy with that number is renewed at the current rates, just if both are as they were
  // seen.
  claim match (old self).policy(number) {
    none => fails
    some(was) => {
      succeeds == (seen == was and rates == @rates and was.latest().renewal(@rates, today) succeeds)
        and @policy(number)?.documents
          == was.documents + if succeeds { [was.latest().renewal(@rates, today)] } else { [] }
    }
  }

  if @policy(number) != seen or @rates != rates { fail Refusal.out_of_date }
  @policies[number - first_policy_number].renew(rates, today)
}

// `seen` is the policy that the administrator was looking at.
pub fn Register.fix_name(edit self, number: Int, seen: Policy, fix: NameFix, today: Day) {
  claim every i, other in old @policies {
    first_policy_number + i == number or @policies[i] == other
  }

  // The policy with that number has the name fixed, just if it's as it was seen and allows that.
  claim match (old self).policy(number) {
    none => fails
    some(was) => {
      succeeds
          == (seen == was and obstacle_to_fixing(was.latest().history, was.trail(), fix) is none)
        and @policy(number)?.documents
          == was.documents + if succeeds { [was.latest().fixing(fix, today)] } else { [] }
    }
  }

  if @policy(number) != seen { fail Refusal.out_of_date }
  @policies[number - first_policy_number].fix_name(fix, today)
}

// How many documents would be lost, if `other` took this register's place.
pub fn Register.count_documents_missing_from(self, other: Register) -> Int {
  var missing = 0
  for i, policy in @policies {
    for j, document in policy.documents {
      if other.policies.get(i)?.document(j + 1) != document { missing += 1 }
    }
  }

  missing
}
