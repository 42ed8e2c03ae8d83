// How many beds will be open in the year ahead, so that the office can see a gap coming.
import icons { Icon }
import locale
import time
import ../../src/shelter { Agreement }

pub fn beds_on(day: time.Date, agreements: [Agreement]) -> Int {
  agreements.filter(it => it.nights is some(nights) and nights.has(day)).sum(it => it.offer.beds)
}

pub view BedsChart(agreements: List<Agreement>, today: time.Date) {
  live bars = next_twelve_firsts(today).map(day => (day, beds_on(day, agreements)))
  live tallest = max(1, @bars.map(bar => bar.1).max() else 0)

  <div class="card stack">
    <h2><Icon name={icons.chart_column}/>"Beds open on the first of each month"</h2>
    <ol class="chart">
      for (day, beds) in @bars key day {
        <li>
          <div class="column">
            <strong>{beds}</strong>
            <i style.height="{beds * 100 / @tallest}%"></i>
          </div>
          <span>{locale.month_name(day.month, short: true)}</span>
        </li>
      }
    </ol>
  </div>
}

fn next_twelve_firsts(today: time.Date) -> List<time.Date> {
  first = time.Date.of(today.year, today.month, 1) else panic("every month has a first")
  List.filled_by(12, i => first.plus_months(i + 1) else panic("that's within a year"))
}
