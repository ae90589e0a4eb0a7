// Today's date, by this device's clock.
import locale
import ./rules/term { Day }

pub var today = read_date()

fn read_date() -> Day {
  (locale.local_date(Clock.now()) else panic("the clock is far out")).day_number()
}

// `today` can be a minute behind the clock, so a document is dated by this.
pub fn catch_up() -> Day {
  @today = read_date()
  @today
}

task follow_the_date {
  loop {
    await sleep(1m)
    @today = read_date()
  }
}
