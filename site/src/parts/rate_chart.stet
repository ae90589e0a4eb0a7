// The yearly rate through the term. The area between the old rate and the new one is the money
// that changes hands.
import ../rules/difference { Span }
import ../rules/term { Term }
import ../words
import ./amount { tone_of }
import ./scale { start_of, width_of }

// The rates at the bottom and the top of the lines.
data Extent { low: Int, high: Int }

fn extent_of(periods: [Span]) -> Extent {
  rates = periods.flat_map(period => [period.old_rate, period.new_rate])
  Extent { low: rates.min() else 0, high: rates.max() else 0 }
}

// How far down the chart a rate is, as a percentage. There's room for a label above and below.
fn Extent.depth(self, rate: Int) -> F64 {
  if @low == @high { return 50.0 }
  78.0 - 56.0 * F64(rate - @low) / F64(@high - @low)
}

fn steps(term: Term, periods: [Span], rate_of: fn(Span) -> Int) -> Text {
  extent = extent_of(periods)
  var points = List<Text>()
  for period in periods {
    y = extent.depth(rate_of(period)).to_fixed(2)
    for day in [Int(period.first), period.last + 1] { points.push("{day - term.first},{y}") }
  }

  points.join(" ")
}

pub view RateChart(term: Term, periods: List<Span>) {
  live extent = extent_of(periods)

  <div class="track rate-chart">
    <svg viewBox="0 0 {term.size()} 100" preserveAspectRatio="none" aria-hidden="true">
      for period in periods if period.old_rate != period.new_rate key period.first {
        (was, now) = (@extent.depth(period.old_rate), @extent.depth(period.new_rate))
        <rect
          class={tone_of(period.new_rate - period.old_rate)}
          x={period.first - term.first}
          width={period.size()}
          y={min(was, now)}
          height={(was - now).abs()}
        />
      }
      <polyline class="old-rate" points={steps(term, periods, period => period.old_rate)}/>
      <polyline class="new-rate" points={steps(term, periods, period => period.new_rate)}/>
    </svg>
    for period in periods key period.first {
      <div
        class="rate-label"
        class.below={period.new_rate < period.old_rate}
        style.left="{start_of(term, period.first)}%"
        style.width="{width_of(term, period.size())}%"
        style.top="{@extent.depth(period.new_rate)}%"
      >
        <span>{words.money(period.new_rate)}</span>
      </div>
    }
  </div>
}
