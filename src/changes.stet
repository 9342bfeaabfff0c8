// How far a model's future is from its own baseline.
import ./design { Amount, Design, Years }
import ./monthly
import ./series { Series }

// A model's mean change from its own baseline, for each region and then each window. It's none
// where too much of the window is missing.
pub fn of(design: Design, test: Series, future: Series) -> List<List<Amount?>> {
  claim result.size == design.regions.size
  claim every region, by_window in result {
    by_window.size == design.windows.size and every window, change in by_window {
      is_change(
        design,
        design.windows[window],
        monthly.anomalies(future[region], series.normals(design, test[region])),
        change,
      )
    }
  }

  List.filled_by(design.regions.size, region => {
    anomalies = monthly.anomalies(future[region], series.normals(design, test[region]))
    design.windows.map(window => {
      monthly.mean(
        series.within(anomalies, design.future_period, window),
        series.months_needed(design, window),
      )
    })
  })
}

// The mean of the window's months that are given, if they're at least the design's percentage.
spec fn is_change(design: Design, window: Years, anomalies: [Amount?], change: Amount?) -> Bool {
  start = 12 * (window.first - design.future_period.first)
  end = 12 * (window.last + 1 - design.future_period.first)
  if not (0 <= start <= end <= anomalies.size) { return false }
  values = monthly.given(anomalies[start..end])
  is_covered = 100 * values.size >= design.min_coverage_percent * (end - start)
  match change {
    some(average) => is_covered and monthly.is_mean(values, average)
    none => not is_covered
  }
}
