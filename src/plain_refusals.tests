// A plain version of which refusal a series should get. It calls none of the code that it checks.
import ./design { Bounds, Design, Years }
import ./plain { Entries }
import ./series { Projection, Series }

// `named` is what the message has to mention.
pub data Refusal { code: Text, named: List<Text> }

// Observations have no future.
pub fn refusal(design: Design, test: Series, future: Series?) -> Refusal? {
  var found = wrong_lengths("test", design.test_period, test)
  if found.is_empty() { found += too_sparse(design, test) }
  if future is some(series) {
    found += wrong_lengths("future", design.future_period, series)
  }

  if design.plausible is some(bounds) {
    found += implausible("test", design.test_period, bounds, test)
    if future is some(series) {
      found += implausible("future", design.future_period, bounds, series)
    }
  }

  if future is some(series) and found.is_empty() {
    found += sparse_baselines(design, test) + early_ends(test) + sparse_months(design, test)
    found += implausible_changes(design, Projection { test, future: series })
  }

  try found.first()
}

fn wrong_lengths(part: Str, period: Years, series: Series) -> List<Refusal> {
  var found = List<Refusal>()
  for region, months in series {
    if months.size == period.months() { continue }
    found.push(Refusal { code: "wrong_length", named: [part, "regions[{region}]"] })
  }

  found
}

fn too_sparse(design: Design, test: Series) -> List<Refusal> {
  var found = List<Refusal>()
  for region, months in test {
    if plain.covers_test_period(design, months) { continue }
    found.push(Refusal { code: "too_sparse", named: ["test", "regions[{region}]"] })
  }

  found
}

fn implausible(part: Str, period: Years, bounds: Bounds, series: Series) -> List<Refusal> {
  var dates = List<Text>(), found = List<Refusal>()
  for year in period.first..=period.last {
    for month in "01 02 03 04 05 06 07 08 09 10 11 12".words() { dates.push("{year}-{month}") }
  }

  for region, months in series {
    for at, month in months {
      if month is some(value) and (value < bounds.min or value > bounds.max) {
        found.push(Refusal { code: "implausible", named: [part, "regions[{region}]", dates[at]] })
      }
    }
  }

  found
}

fn sparse_baselines(design: Design, test: Series) -> List<Refusal> {
  var needed = 0, found = List<Refusal>()
  while 100 * needed < design.min_coverage_percent * design.baseline.months() { needed += 1 }
  for region, months in test {
    if plain.covers_baseline(design, months) { continue }
    found.push(Refusal { code: "sparse_baseline", named: ["regions[{region}]", " {needed} "] })
  }

  found
}

fn early_ends(test: Series) -> List<Refusal> {
  var found = List<Refusal>()
  for region, months in test {
    if not plain.ends_early(months) { continue }
    found.push(Refusal { code: "ends_early", named: ["regions[{region}]"] })
  }

  found
}

fn sparse_months(design: Design, test: Series) -> List<Refusal> {
  names = "January February March April May June July August September October November December"
  var found = List<Refusal>()
  for region, months in test {
    for month, name in names.words().list() {
      if plain.covers_month(design, months, month) { continue }
      found.push(Refusal { code: "sparse_month", named: ["regions[{region}]", name] })
    }
  }

  found
}

fn implausible_changes(design: Design, sent: Projection) -> List<Refusal> {
  limit = design.max_change else return []
  alone = Entries { design, observed: [], models: [sent] }
  var found = List<Refusal>()
  for region in 0..design.regions.size {
    for window, years in design.windows {
      change = alone.change(0, region, years) else continue
      if (change + 0.5).floor().abs() <= F64(limit.units) { continue }
      named: List<Text> = ["regions[{region}]", "windows[{window}]"]
      found.push(Refusal { code: "implausible_change", named })
    }
  }

  found
}
