// A policy is its documents. The last one has its history as it's known now.
import json { Json }
import ./account { reasons_balance }
import ./cover { Cover }
import ./document { Document, Refusal, follows }
import ./history { History }
import ./names/applying_a_fix { NameFix }
import ./names/following_an_item { raised_items }
import ./names/refusing_a_fix { obstacle_to_fixing }
import ./names/under_todays_names { year_as_named_now }
import ./proofs/issued_documents_read_back { an_issued_document_is_accounted_for }
import ./rates { Rates }
import ./replay { Answers }
import ./request { Request }
import ./retrace { Retraced, is_true_to, retrace }
import ./term { Day, Term }
import ./terms { Terms }
import ./trail { Trail }
import ./year { Year }

pub type Policy { pub readonly documents: List<Document> } where documents.size >= 1
  // Charges and refunds total the premium for the corrected history, to the cent.
  claim @documents.sum(document => document.adjustment)
    == @documents[@documents.size - 1].history.premium()
  claim @documents[@documents.size - 1].premium == @documents.sum(document => document.adjustment)
  claim every j, later in @documents {
    every i in 0..j { @documents[i].issued_on <= later.issued_on }
  }
  // No renewal is ever corrected or withdrawn.
  claim every j in 1..@documents.size {
    @documents[j].history.terms.continues(@documents[j - 1].history.terms)
  }
  // A document that's been issued is never rewritten or removed.
  claim every method { keeps_documents(old self, self) }

pub spec fn keeps_documents(was: Policy, now: Policy) -> Bool {
  every i, document in was.documents { now.documents.get(i) == document }
}

pub fn Policy.new(term: Term, cover: Cover, today: Day) -> Policy {
  claim result.documents.size == 1 and result.latest().issued_on == today
  claim result.terms() == Terms(term) and result.latest().history.covers == [cover]

  Policy { documents: [Document.first(History(Terms(term), cover), today)] }
}

pub fn Policy.latest(self) -> read Document { @documents[@documents.size - 1] }

pub fn Policy.terms(self) -> read Terms { @latest().history.terms }

// Whether this is `earlier`, with any documents that have been issued since.
pub fn Policy.continues(self, earlier: Policy) -> Bool {
  claim result == keeps_documents(earlier, self)

  count = earlier.documents.size
  count <= @documents.size and @documents[..count] == earlier.documents
}

// Documents are numbered from 1.
pub fn Policy.document(self, number: Int) -> read Document? {
  if number < 1 { return none }
  @documents.get(number - 1)
}

// The number of the last document that had been issued by the end of `day`, if there was one yet.
pub fn Policy.known_on(self, day: Int) -> Int? {
  claim every i, document in @documents { (i < (result else 0)) == (document.issued_on <= day) }

  1 + try @documents.find_last_where(document => document.issued_on <= day)
}

// A year as one document had it, but under the names that its items have now. It's none if there's
// no such document, or it didn't have that year yet.
pub fn Policy.year_as_known(self, number: Int, index: Size) -> Year? {
  year = try @document(number)?.history.find_year(index)
  year_as_named_now(year, @documents[number..])
}

pub fn Policy.retraced(self) -> Retraced {
  claim result.trail.is_for(@latest().history) and is_true_to(result, @documents)

  retrace(@documents)
}

pub fn Policy.trail(self) -> Trail {
  claim result.is_for(@latest().history)

  @retraced().trail
}

// The items that raised changes were about. A change to one may come back, though the latest
// history doesn't mention it.
pub fn Policy.raised_item_names(self) -> List<Text> {
  raised_items(@documents).map((_, alias) => Text(alias.spelling()))
}

// Issues the next document.
pub fn Policy.amend(edit self, request: Request, answers: Answers, today: Day) {
  spec latest = (old self).latest()
  spec trail = (old self).trail()
  claim succeeds == (latest.next(trail, request, answers, today) succeeds)
  claim if fails { identical(self, old self) }
  claim if succeeds {
    identical(@documents, old @documents + [latest.next(trail, request, answers, today)])
  }

  // The new document's reasons account for its history, so no decision is forgotten because of it.
  claim if succeeds {
    if @retraced() returns now {
      now.doubted == (old self).retraced().doubted and reasons_balance(@latest(), latest.history)
    }
  }

  issued = @latest().next(@trail(), request, answers, today)
  proof an_issued_document_is_accounted_for(latest, trail, request, answers, today, issued)
  @documents.push(issued)
  prove identical(@documents[..@documents.size - 1], old @documents)
}

// Issues the document that adds a year.
pub fn Policy.renew(edit self, rates: Rates, today: Day) {
  spec latest = (old self).latest()
  claim succeeds == (latest.renewal(rates, today) succeeds)
  claim if fails { identical(self, old self) }
  claim if succeeds {
    identical(@documents, old @documents + [latest.renewal(rates, today)])
  }

  // No decision is forgotten because of it.
  claim if succeeds {
    if (old self).retraced() returns was {
      if @retraced() returns now { identical(now, was) }
    }
  }

  @documents.push(@latest().renewal(rates, today))
  prove identical(@documents[..@documents.size - 1], old @documents)
}

// Issues the document that fixes an item's name, or fails with what's in the way.
pub fn Policy.fix_name(edit self, fix: NameFix, today: Day) {
  spec latest = (old self).latest()
  claim succeeds == (obstacle_to_fixing(latest.history, (old self).trail(), fix) is none)
  claim if fails { identical(self, old self) }
  claim if succeeds {
    identical(@documents, old @documents + [latest.fixing(fix, today)])
  }

  // It's free.
  claim if succeeds and latest.history.premium() returns _ { @latest().adjustment == 0 }

  // No decision is forgotten because of it.
  claim if succeeds {
    was = (old self).retraced()
    if @retraced() returns now {
      identical(now, Retraced { ..was, trail: was.trail.fixed(fix) })
    }
  }

  if obstacle_to_fixing(@latest().history, @trail(), fix) is some(obstacle) { fail obstacle }
  @documents.push(@latest().fixing(fix, today))
  prove identical(@documents[..@documents.size - 1], old @documents)
}

// Loading prices each document again, so it rejects a policy whose money doesn't add up.
pub Policy is StandIn {
  fn stand_in(self) -> List<Document> { @documents }

  fn from_stand_in(take documents: List<Document>) -> Policy? {
    claim if result is some(policy) { policy.documents == documents }

    first = try documents.first()
    expected = Document.first(first.history, first.issued_on)
    if first != (Document { ..expected, wording: first.wording }) { return none }

    var policy = Policy { documents: [first] }
    for document in documents[1..] {
      if not follows(document, policy.latest()) { return none }
      policy.documents.push(document)
    }

    policy
  }
}
