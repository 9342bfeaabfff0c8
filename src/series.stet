// Regional series: checking that one fits a study, and putting it on the study's baseline.
import ./design { Amount, Design, Years }
import ./monthly { Months, Normals }

// A value that may be sent. The range refuses the usual fill values, such as 1e20.
pub type Reading = Amount where -1_000_000 <= it <= 1_000_000

// One period's readings as they're sent, by region. A null is a missing month.
pub type Sent = Map<Text, List<Reading?>>

// One period's readings for each of a study's regions, in the design's order.
pub type Series = List<Months>

pub data Projection { test: Series, future: Series }

// `region` is a position in the design's list.
pub type Misfit =
  | unknown_region
  | missing_region(region: Int)
  | wrong_length(region: Int, months: Int)
  | too_sparse(region: Int, needed: Int)

// Fails unless every region is there, with a value or a null for every month of the period.
pub fn arrange(design: Design, period: Years, sent: Sent) -> Series {
  if sent.any((name, _) => not design.regions.any(known => known == name)) {
    fail Misfit.unknown_region
  }

  var series = Series()
  for region, name in design.regions {
    readings = sent.get(name) else fail Misfit.missing_region(region)
    if readings.size != period.months() { fail Misfit.wrong_length(region, period.months()) }
    series.push(readings.map(reading => reading.map(value => Amount.units(value.units))))
  }

  series
}

// The reverse of `arrange`.
pub fn as_sent(design: Design, series: Series) -> Sent {
  var sent = Sent()
  for region, name in design.regions {
    sent[name] =
      series[region].map(month => month.map(value => Reading.of(value) else panic("it was sent")))
  }

  sent
}

// Like `arrange`, and also fails if a region has too few months left once it's on the baseline.
pub fn arrange_test(design: Design, sent: Sent) -> Series {
  series = arrange(design, design.test_period, sent)
  needed = months_needed(design, design.test_period)
  for region, months in series {
    usable = monthly.anomalies(months, normals(design, months)).count(month => month is not none)
    if usable < needed { fail Misfit.too_sparse(region, needed) }
  }

  series
}

// How a model's anomalies differ from the observed ones, for one region after another.
pub fn errors(design: Design, test: Series, observed: Series) -> Months {
  monthly.minus(test_anomalies(design, test), test_anomalies(design, observed))
}

// A model's mean change from its own baseline, for each region and then each window. It's none
// where too much of the window is missing.
pub fn changes(design: Design, test: Series, future: Series) -> List<List<Amount?>> {
  List.filled_by(design.regions.size, region => {
    anomalies = monthly.anomalies(future[region], normals(design, test[region]))
    design.windows.map(window => {
      monthly.mean(within(anomalies, design.future_period, window), months_needed(design, window))
    })
  })
}

fn test_anomalies(design: Design, test: Series) -> Months {
  test.flat_map(months => monthly.anomalies(months, normals(design, months)))
}

fn normals(design: Design, test: [Amount?]) -> Normals {
  monthly.normals(within(test, design.test_period, design.baseline))
}

// The months of `part`, out of those of `whole`.
fn within(months: [Amount?], whole: Years, part: Years) -> [Amount?] {
  start = 12 * (part.first - whole.first)
  months[start..start + part.months()]
}

fn months_needed(design: Design, period: Years) -> Int {
  (period.months() * design.min_coverage_percent).ceil_div(100)
}
