// Arithmetic on monthly values, any of which may be missing. A missing month is none, and stays
// none or is left out. Nothing here puts a number in its place.
import ./design { Amount }

// One value for each month of some whole years, from a January.
pub type Months = List<Amount?>

pub spec fn given(months: [Amount?]) -> [Amount] { months.filter_map(month => month) }

pub spec fn is_mean(values: [Amount], average: Amount) -> Bool {
  2 * (average.units * values.size - values.sum(value => value.units)).abs() <= values.size
}

// The mean of the months that are given, to the nearest thousandth. Returns none if there are fewer
// than `needed`. Halves round up whatever their sign, so adding a constant to every month adds just
// that to the mean.
pub fn mean(months: [Amount?], needed: Int) -> Amount? {
  require needed >= 1
  claim (result is not none) == (given(months).size >= needed)
  claim if result is some(average) { is_mean(given(months), average) }

  values = months.filter_map(month => month)
  if values.size < needed { return none }
  total = values.sum(value => value.units)
  Amount.units((2 * total + values.size).floor_div(2 * values.size))
}

// Subtracts month by month. A month is missing from the result if it's missing from either.
pub fn minus(left: [Amount?], right: [Amount?]) -> Months {
  require left.size == right.size
  claim result.size == left.size
  claim every at in 0..left.size {
    if left[at] is some(a) and right[at] is some(b) {
      result[at] is some(gap) and gap.units == a.units - b.units
    } else {
      result[at] is none
    }
  }

  List.filled_by(left.size, at => difference(left[at], right[at]))
}

fn difference(left: Amount?, right: Amount?) -> Amount? { (try left) - (try right) }

// The usual value of each calendar month in a baseline. Having twelve, and not one mean, takes the
// seasons out, so that a gap in winter doesn't look like warming.
pub type Normals = [Amount?; 12]

// A calendar month has a normal if it's given in at least half of the baseline's years.
pub fn normals(baseline: [Amount?]) -> Normals {
  require baseline.size >= 12 and baseline.size % 12 == 0
  claim every month in 0..12 { is_normal(in_each_year(baseline, month), result[month]) }

  years = baseline.size / 12
  var found: Normals = [none; 12]
  for month in 0..12 {
    found[month] = mean(yearly(baseline, month), years.ceil_div(2))
  }

  found
}

fn yearly(months: [Amount?], month: Int) -> Months {
  require 0 <= month < 12
  claim result == in_each_year(months, month)

  List.filled_by(months.size / 12, year => months[12 * year + month])
}

pub spec fn in_each_year(months: [Amount?], month: Int) -> [Amount?] {
  require 0 <= month < 12

  range_list(0, months.size / 12).map(year => months[12 * year + month])
}

spec fn is_normal(years: [Amount?], normal: Amount?) -> Bool {
  match normal {
    some(average) => 2 * given(years).size >= years.size and is_mean(given(years), average)
    none => 2 * given(years).size < years.size
  }
}

// What to subtract from each calendar month's `errors` to put them on the baseline, given their
// part in it. That's the mean of the baseline's years that have the month, however few. If none
// does, all the years stand in for them, so that no month is lost.
pub fn offsets(errors: [Amount?], baseline: [Amount?]) -> Normals {
  claim every month in 0..12 {
    is_offset(in_each_year(errors, month), in_each_year(baseline, month), result[month])
  }

  var found: Normals = [none; 12]
  for month in 0..12 {
    found[month] = mean(yearly(baseline, month), 1) else mean(yearly(errors, month), 1)
  }

  found
}

spec fn is_offset(all_years: [Amount?], baseline_years: [Amount?], offset: Amount?) -> Bool {
  is_mean_if_any(if given(baseline_years).is_empty() { all_years } else { baseline_years }, offset)
}

spec fn is_mean_if_any(months: [Amount?], found: Amount?) -> Bool {
  match found {
    some(average) => not given(months).is_empty() and is_mean(given(months), average)
    none => given(months).is_empty()
  }
}

// Each calendar month's mean over all the years that have it.
pub fn by_calendar_month(months: [Amount?]) -> Months {
  claim result.size == 12
    and every month in 0..12 { is_mean_if_any(in_each_year(months, month), result[month]) }

  List.filled_by(12, month => mean(yearly(months, month), 1))
}

// How far each month is from its normal. A month that has no normal becomes missing.
pub fn anomalies(months: [Amount?], usual: Normals) -> Months {
  claim result.size == months.size
  claim every at in 0..months.size {
    if months[at] is some(value) and usual[at % 12] is some(normal) {
      result[at] is some(anomaly) and anomaly.units == value.units - normal.units
    } else {
      result[at] is none
    }
  }

  List.filled_by(months.size, at => difference(months[at], usual[at % 12]))
}

// Cuts the months into blocks of `length`, of which the last may be shorter, and replaces each
// month that's given by the mean of those in its block.
pub fn by_block(months: [Amount?], length: Int) -> Months {
  require length >= 1
  claim is_by_block(months, length, result)

  means = List.filled_by(months.size.ceil_div(length), block => {
    mean(months[block * length..min((block + 1) * length, months.size)], 1)
  })

  List.filled_by(months.size, at => if months[at] is none { none } else { means[at / length] })
}

pub spec fn is_by_block(months: [Amount?], length: Int, replaced: [Amount?]) -> Bool {
  length >= 1 and replaced.size == months.size and every at, month in months {
    start = at / length * length
    block = months[start..min(start + length, months.size)]
    match replaced[at] {
      some(average) => month is not none and is_mean(given(block), average)
      none => month is none
    }
  }
}

pub proof fn same_gaps_leave_as_many(left: [Amount?], right: [Amount?]) {
  require left.size == right.size
  require every at, month in left { (month is none) == (right[at] is none) }
  claim given(left).size == given(right).size

  if not left.is_empty() {
    same_gaps_leave_as_many(left[..left.size - 1], right[..left.size - 1])
  }
}
