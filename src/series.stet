// Regional series, and how a design's periods divide them.
import ./design { Amount, Design, Reading, Years }
import ./monthly { Months, Normals }

// One period's readings as they're sent, by region. A null is a missing month.
pub type Sent = Map<Text, List<Reading?>>

// One period's readings for each of a study's regions, in the design's order.
pub type Series = List<Months>

pub data Projection { test: Series, future: Series }

// The series has just what was sent for each region, and a gap for each null.
pub spec fn holds(design: Design, series: Series, sent: Sent) -> Bool {
  series.size == design.regions.size and every region, months in series {
    sent.get(design.regions[region]) is some(readings)
      and months.size == readings.size
      and every at, month in months { month?.units == readings[at]?.units }
  }
}

pub spec fn fits(design: Design, period: Years, series: Series) -> Bool {
  series.size == design.regions.size and every months in series { months.size == period.months() }
}

// The reverse of `screening.arrange`.
pub fn as_sent(design: Design, series: Series) -> Sent {
  var sent = Sent()
  for region, name in design.regions {
    sent[name] =
      series[region].map(month => month.map(value => Reading.of(value) else panic("it was sent")))
  }

  sent
}

// One region's usual value for each calendar month, from the baseline's part of its test series.
pub fn normals(design: Design, test: [Amount?]) -> Normals {
  spec start = 12 * (design.baseline.first - design.test_period.first)
  spec end = 12 * (design.baseline.last + 1 - design.test_period.first)
  claim result == monthly.normals(test[start..end])

  monthly.normals(within(test, design.test_period, design.baseline))
}

// The months of `part`, out of those of `whole`.
pub fn within(months: [Amount?], whole: Years, part: Years) -> [Amount?] {
  start = 12 * (part.first - whole.first)
  months[start..start + part.months()]
}

pub fn months_needed(design: Design, period: Years) -> Int {
  (period.months() * design.min_coverage_percent).ceil_div(100)
}
