part of screening

// With such a baseline, `changes.of` counts each month of the future that was sent.
pub proof fn no_season_is_lost(design: Design, test: Series, future: Series, region: Size) {
  require covers_each_month(design, test) and region < test.size == future.size
  claim if series.normals(design, test[region]) returns usual
      and monthly.anomalies(future[region], usual) returns counted {
    every at, month in future[region] { (counted[at] is none) == (month is none) }
  }
}
