// A policy's year in one picture, which marks where `after` departs from `before`.
import locale
import time
import ../rules/difference { by_day, by_period }
import ../rules/history { Change }
import ../rules/term { Day, Term }
import ../rules/year { Year }
import ../words { Voice }
import ./lanes { Lane, lanes }
import ./rails { Rails }
import ./rate_chart { RateChart }
import ./scale { day_at, middle_of, month_starts, start_of, width_of }

// Any children are drawn over the tracks.
pub view Timeline(
  before: Year,
  after: Year,
  issued: List<Day>,
  voice: Voice,
  raised: List<Change> = [],
  children: view(),
) {
  live term = after.term
  live periods = by_period(by_day(before, after))
  live all_lanes = lanes(before, after)

  <div class="timeline">
    <div class="overlay months" aria-hidden="true">
      for day in month_starts(@term) key day {
        <span style.left="{start_of(@term, day)}%">
          {locale.date(time.Date.from_day_number(day), :short_month)}
        </span>
      }
    </div>
    <div class="lane clocks">
      <div class="lane-label"><span>"Reported"</span><span>"Took effect"</span></div>
      <Rails term={@term} issued={issued} changes={after.changes} voice={voice} raised={raised}/>
    </div>
    for i, lane in @all_lanes key i { <LaneRow term={@term} lane={lane}/> }
    <div class="lane">
      <div class="lane-label">"Yearly rate"</div>
      <RateChart term={@term} periods={@periods}/>
    </div>
    children()
  </div>
}

view LaneRow(term: Term, lane: Lane) {
  <div class="lane bars">
    <div class="lane-label">{lane.label}</div>
    <div class="track">
      for bar in lane.bars key bar.first {
        <div
          class="bar {bar.shading.name}"
          style.left="{start_of(term, bar.first)}%"
          style.width="{width_of(term, bar.last - bar.first + 1)}%"
          title={words.dates(bar.first, bar.last)}
        >
          {bar.text}
        </div>
      }
    </div>
  </div>
}

// A line through the timeline at one day, which is moved by a click, a drag or its slider.
pub view DayCursor(term: Term, edit day: Day) {
  var is_dragging = false

  <div
    class="overlay scrubber"
    on.pointerdown={
      @is_dragging = event.button == 0
      if @is_dragging { @day = day_at(term, event.x / event.width) }
    }
    on.pointermove={if @is_dragging { @day = day_at(term, event.x / event.width) }}
    on.pointerup={@is_dragging = false}
    on.pointercancel={@is_dragging = false}
  >
    <div class="cursor" style.left="{middle_of(term, @day)}%">
      <span style.translate="{-middle_of(term, @day)}% 0">{words.date(@day)}</span>
    </div>
  </div>
  <input
    type="range"
    aria-label="Day on the timeline"
    aria-valuetext={words.date(@day)}
    min={term.first}
    max={term.last}
    value={edit @day}
  />
}

pub view Legend(before: Str, after: Str) {
  <ul class="legend">
    <li class="old-rate">{before}</li>
    <li class="new-rate">{after}</li>
    <li class="revised">"Cover that differs"</li>
    <li class="charged">"Charge"</li>
    <li class="refunded">"Refund"</li>
  </ul>
}
