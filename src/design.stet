// A study's design: what centers have to send, and how it will be judged. The coordinator fixes it
// before anything is submitted.
import json { Json }

// A number in the study's unit, such as a temperature or an error.
pub type Amount = Decimal(3)

// A value that may be sent. The range refuses huge fill values, such as 1e20.
pub type Reading = Amount where -1_000_000 <= it <= 1_000_000

// The most monthly values in one submission. It allows 60 regions from 1850 to 2100.
pub const max_values = 200_000

pub type Label = Text where 1 <= it.size <= 200
pub type Year = Int where 1 <= it <= 9999
pub type Regions = List<Label> where 1 <= it.size <= 60
pub type Windows = List<Years> where 1 <= it.size <= 10
pub type ErrorScale = Amount where 0 < it <= 1_000_000
pub type ChangeLimit = Amount where 0 < it <= 1_000_000
pub type Correlation = Decimal(3) where 0 < it <= 1

// From 75% up, any two submissions and the observations have a quarter of their months in common,
// so there's always something to compare.
pub type Coverage = Int where 75 <= it <= 100

// Whole years, from January of `first` through December of `last`.
pub data Years { first: Year, last: Year } where first <= last, "can't end before it begins"
pub Years is Json

pub fn Years.count(self) -> Int { @last - @first + 1 }
pub fn Years.months(self) -> Int { 12 * @count() }
pub fn Years.covers(self, inner: Years) -> Bool { @first <= inner.first and inner.last <= @last }

pub data Bounds { min: Reading, max: Reading } where min < max, "must have its min below its max"
pub Bounds is Json

pub fn Bounds.has(self, value: Amount) -> Bool { @min <= value <= @max }

pub type BlockYears = Int where it >= 1

// Asks for models to be judged by their climates, since weather can swamp their monthly errors.
pub data Climate { block_years: BlockYears, bias_correlation: Correlation = 0.9 }
pub Climate is Json

pub data Design {
  title: Label,
  unit: Label,
  regions: Regions,
  test_period: Years,
  baseline: Years,
  future_period: Years,
  windows: Windows,              // Each gets a range in each region.
  half_skill_error: ErrorScale,  // The error at which a model has half the skill of a perfect one.
  family_correlation: Correlation = 0.9,
  min_coverage_percent: Coverage = 80,
  plausible: Bounds? = none,
  climate: Climate? = none,
  max_change: ChangeLimit? = none,  // How far from 0 a submission's changes may be.
}
  where Set.of(regions).size == regions.size, "must not name a region twice",
    test_period.covers(baseline), "must have its baseline inside the test period",
    // Against a baseline of one year, every series has no error at all in that year.
    baseline.count() >= 2, "must have a baseline of at least two years",
    test_period.last < future_period.first, "must have its future period after the test period",
    windows.all(window => future_period.covers(window)),
    "must have its windows inside the future period",
    regions.size * (test_period.months() + future_period.months()) <= max_values,
    "must ask for at most 200,000 values in a submission",
    climate.map(given => given.block_years <= test_period.count() / 2) else true,
    "must have its climate's block_years at most half of the test period's years"

pub Design is Json { writes_null = true }

pub spec fn Design.is_without_climate(self, other: Design) -> Bool {
  self == Design { ..other, climate: none }
}
