// A chart of a tank's estimated level, from its recent visits to the day that it's full. Positions
// are in percent, so the chart stretches to any width while its labels keep their size.
import locale
import time { Date }
import ../rules/forecasts { Forecast, Outlook }
import ../rules/levels { Level }
import ../rules/tanks { Visit }
import ../rules/timeline
import ../store
import ../words

const days_back = 730
const most_days_ahead = 365

data Frame { from: Date, to: Date, size: Int }

fn Frame.x(self, day: Date) -> F64 {
  100.0 * F64(time.days_between(@from, day)) / F64(time.days_between(@from, @to))
}

fn Frame.y(self, liters: Int) -> F64 { 100.0 - 100.0 * F64(min(liters, @size)) / F64(@size) }

fn Frame.line(self, points: [Level]) -> Text {
  points.map(it => "{@x(it.day).to_fixed(1)},{@y(it.liters).to_fixed(1)}").join(" ")
}

// The first of a month, every few months, so that five or so fit.
fn Frame.ticks(self) -> List<Date> {
  months = @from.year_month().through(@to.year_month())
  step = months.size.ceil_div(5)
  firsts = months.map(it => it.first_day()).filter(day => @from.months_until(day) % step == 0)
  firsts.filter(day => 4.0 <= @x(day) <= 96.0)
}

// It starts at a visit, and ends a little after the tank is full.
fn frame_for(found: Forecast, outlook: Outlook, today: Date) -> Frame {
  first = found.tank.history().first_where(it => time.days_between(it.day, today) <= days_back)
  ahead = time.days_between(today, outlook.full_on).clamp(0, most_days_ahead) + 30
  to = today.plus_days(ahead) else panic("today is long before the calendar ends")
  Frame { from: min(first?.day else outlook.last.day, today), to, size: found.tank.size }
}

fn line_of(found: Forecast, from: Date, to: Date) -> List<Level> {
  timeline.points(found.tank, found.estimate.rates, store.today, from, to)
}

// A full emptying is marked at the liters that came out, which shows how good the estimate was. Any
// other visit is marked where the line goes on from.
fn mark_height(visit: Visit, line: [Level]) -> Int {
  if visit.is_left_empty and visit.liters is some(measured) { return measured }
  line.last_where(it => it.day == visit.day)?.liters else panic("the line passes every visit")
}

pub view LevelChart(found: Forecast, outlook: Outlook) {
  live frame = frame_for(found, outlook, store.today)
  live past = line_of(found, @frame.from, store.today)
  live whole = line_of(found, @frame.from, @frame.to)
  live future =
    [Level { day: store.today, liters: outlook.liters }] + @whole.filter(it => it.day > store.today)
  live now = @frame.x(store.today)

  <figure>
    <div
      class="plot"
      role="img"
      aria-label="The estimated level since {locale.date(@frame.from)}. The visits are listed below."
    >
      <svg viewBox="0 0 100 100" preserveAspectRatio="none">
        for i, (first, after) in timeline.rains_between(@frame.from, @frame.to) key i {
          <rect
            class="rains"
            x={@frame.x(first)}
            width={@frame.x(after) - @frame.x(first)}
            height="100"
          />
        }
        <polygon class="area" points="0,100 {@frame.line(@past)} {@now},100"/>
        <polyline class="past" points={@frame.line(@past)}/>
        <polyline class="future" points={@frame.line(@future)}/>
      </svg>
      <span class="brim">"Full: {words.liters(found.tank.size)}"</span>
      <span class="today" style.left="{@now}%"><span>"Today"</span></span>
      for visit in found.tank.visits if @frame.from <= visit.day <= store.today {
        <span
          class="visit"
          class.partial={not visit.is_left_empty}
          style.left="{@frame.x(visit.day)}%"
          style.top="{@frame.y(mark_height(visit, @past))}%"
        ></span>
      }
      for day in @frame.ticks() {
        <span class="tick" style.left="{@frame.x(day)}%">
          "{locale.month_name(day.month, short: true)} {day.year}"
        </span>
      }
    </div>
    <figcaption>
      <span><i class="key line"></i>"Estimated level"</span>
      <span><i class="key visit"></i>"Emptied, at the liters removed"</span>
      <span><i class="key visit partial"></i>"Partly emptied"</span>
      <span><i class="key wet"></i>"Wet season"</span>
    </figcaption>
  </figure>
}
