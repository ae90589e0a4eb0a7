// When a policy can be renewed, and when it's due to be.
import ./history { History }
import ./term { Day }

const days_of_notice = 30

pub type Obstacle = ends_canceled | not_begun

pub fn obstacle_to_renewing(history: History, today: Day) -> Obstacle? {
  spec latest = history.terms.latest()
  claim (result is none)
    == (latest.first <= today and not history.cover_on(latest.last).is_canceled)
  claim result != :ends_canceled or history.cover_on(latest.last).is_canceled
  claim result != :not_begun or today < latest.first

  if history.closing().is_canceled { return :ends_canceled }
  if today < history.terms.latest().first { :not_begun } else { none }
}

pub fn is_renewal_due(history: History, today: Day) -> Bool {
  spec last = history.terms.latest().last
  claim result == (last - today <= 30 and not history.cover_on(last).is_canceled)

  today >= history.terms.latest().last - days_of_notice
    and obstacle_to_renewing(history, today) is none
}
