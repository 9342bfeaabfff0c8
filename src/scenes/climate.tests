// Studies that give a `climate`, and the pairs that say why models are related.
import server/scenarios { anonymous, power_loss, start }
import ../design { Amount, Climate, Correlation, Design, Years }
import ../main { with_server }
import ../samples {
  readme_a, readme_b, readme_design, readme_observed, small_design, with_climate, yearly,
}
import ../series { Projection, Series }
import ./stage { Cast, Study, await_results, of_models, pairs_of, publish, seal, set_up }

with scenarios

// In each month, its value is its region's number plus its year's.
fn model_of(regions: [Amount], years: [Amount]) -> Series {
  regions.map(region => yearly(years.map(year => region + year)))
}

fn without_months(take test: Series, region: Int, first: Int, count: Int) -> Series {
  for at in first..first + count { test[region][at] = none }
  test
}

fn design_of_three(climate: Climate? = Climate { block_years: 2 }) -> Design {
  test_period = Years { first: 2000, last: 2003 }
  Design { ..small_design(), regions: ["x", "y", "z"], test_period, climate }
}

// P, Q and R, from README.md's second study.
fn the_three() -> List<Series> {
  [
    model_of([1, 2, 3], [1, -1, 1, -1]),
    model_of([1, 2, 4], [-1, 1, 2, 0]),
    model_of([3, 1, 2], [0, 0, 1, 1]),
  ]
}

const pairs_of_three: List<Text> = [
  "P Q 0.000 0.982 true",
  "P R 0.000 -0.500 false",
  "Q R 0.447 -0.327 false",
]

// Returns a published study in which the tests were sealed as P, Q, R and S, and the observations
// are 0.
fn weighed(design: Design, tests: [Series]) -> Study {
  zeros = design.regions.map(_ => yearly(List.filled(design.test_period.count(), Amount.units(0))))
  Cast { cora, ann, study, .. } = set_up(design, zeros)
  for at, test in tests {
    sent = Projection { test, future: design.regions.map(_ => yearly([3, 3])) }
    expect seal(ann, study, ["P", "Q", "R", "S"][at], sent).status() == 201
  }

  _ = publish(cora, study)
  study
}

test "with a climate, each month has its block's mean error, and the last block may be shorter" {
  (gaps, error, months) = each((0, "1.897", "60"), (6, "1.491", "54"))
  with_server(() => {
    design = Design { ..small_design(), test_period: Years { first: 2000, last: 2004 } }
    model = without_months(model_of([0], [0, 0, 1, 1, 4]), 0, 48, gaps)
    study = weighed(with_climate(design, 2), [model])
    expect of_models(study, "error") == [error] and of_models(study, "months_compared") == [months]
    expect anonymous().get("{study}/results/pairs").body == `{"pairs":[]}`
  })
}

test "with a climate, README.md's A loses its weather and has no error" {
  with_server(() => {
    Cast { cora, ann, study, .. } = set_up(with_climate(readme_design(), 1), readme_observed())
    for (model, sent) in [("A", readme_a()), ("A-copy", readme_a()), ("B", readme_b())] {
      expect seal(ann, study, model, sent).status() == 201
    }

    expect publish(cora, study).json_at("ranges.0.spread.mean") == "3.137"
    expect of_models(study, "error") == ["0.000", "0.000", "1.000"]
    expect of_models(study, "weight") == ["0.666666667", "0.000000000", "0.333333333"]
    expect pairs_of(study) == ["A B 0.000 null false"]
  })
}

test "with a climate, biases make a family, and the pairs say why" {
  with_server(() => {
    study = weighed(design_of_three(), the_three())
    results = await_results(study)
    expect of_models(study, "error") == ["0.000", "0.707", "0.707"]
    expect of_models(study, "months_compared") == ["144", "144", "144"]
    expect of_models(study, "family") == ["1", "1", "2"]
    expect of_models(study, "weight") == ["0.360000000", "0.240000000", "0.400000000"]
    expect pairs_of(study) == pairs_of_three

    power_loss()
    start([])
    expect await_results(study).body == results.body and pairs_of(study) == pairs_of_three
  })
}

test "with no climate, the pairs have only their error correlations" {
  with_server(() => {
    study = weighed(design_of_three(none), the_three())
    expect anonymous().get(study.path).json_at("design.climate") == "null"
    expect of_models(study, "error") == ["1.000", "1.225", "0.707"]
    expect of_models(study, "family") == ["1", "2", "3"]
    expect of_models(study, "weight") == ["0.319148936", "0.255319149", "0.425531915"]
    expect pairs_of(study)
      == ["P Q 0.000 null false", "P R 0.000 null false", "Q R 0.447 null false"]
  })
}

test "a pair is related or not before its correlation is rounded" {
  (thousandths, related, families) = each((982, false, "1 2 3"), (981, true, "1 1 2"))
  with_server(() => {
    strict = Climate { block_years: 2, bias_correlation: Correlation.units(thousandths) }
    study = weighed(design_of_three(strict), the_three())
    expect pairs_of(study)[0] == "P Q 0.000 0.982 {related}"
    expect of_models(study, "family").join(" ") == families
  })
}

test "a copy's own bias relates it to nothing" {
  with_server(() => {
    study = weighed(design_of_three(), the_three() + [model_of([3, 1, 2], [1, -1, 1, -1])])
    expect of_models(study, "copy_of")[3] == of_models(study, "submission")[0]
    expect of_models(study, "family") == ["1", "1", "2", "1"]
    expect of_models(study, "weight")
      == ["0.360000000", "0.240000000", "0.400000000", "0.000000000"]
    expect pairs_of(study) == pairs_of_three
  })
}

test "a chain of pairs is one family, whether errors or biases relate each" {
  with_server(() => {
    near_copy = model_of([3, 1, 2], [1, -1, 1, -0.5])
    study = weighed(design_of_three(), the_three() + [near_copy])
    expect of_models(study, "copy_of")[3] == "null" and of_models(study, "error")[3] == "0.177"
    expect of_models(study, "family") == ["1", "1", "1", "1"]
    expect pairs_of(study) == [
      "P Q 0.000 0.982 true",
      "P R 0.000 -0.500 false",
      "P S 0.980 -0.500 true",
      "Q R 0.447 -0.327 false",
      "Q S -0.063 -0.327 false",
      "R S 0.140 1.000 true",
    ]
  })
}

test "a gap counts in no block, bias or correlation" {
  with_server(() => {
    var models = the_three()
    models[1] = without_months(models[1], 2, 24, 9)
    study = weighed(design_of_three(), models)
    expect of_models(study, "error")[1] == "0.611"
    expect of_models(study, "months_compared")[1] == "135"
    expect pairs_of(study)
      == ["P Q -0.099 0.984 true", "P R 0.000 -0.500 false", "Q R 0.395 -0.375 false"]
  })
}

test "there are no pairs until a study has closed" {
  with_server(() => {
    Cast { ann, study, .. } = set_up(design_of_three(), model_of([0, 0, 0], [0, 0, 0, 0]))
    for at, test in the_three() {
      sent = Projection { test, future: model_of([0, 0, 0], [3, 3]) }
      expect seal(ann, study, "m{at}", sent).status() == 201
    }

    early = anonymous().get("{study}/results/pairs")
    expect early.status() == 409 and early.text_at("error") == "open"
    expect anonymous().get("/studies/unknown/results/pairs").status() == 404
  })
}
