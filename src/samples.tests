// Sample data that the tests share.
import ./design { Design, Years }

// One region, with three years to test on, of which two are the baseline, and two future years.
pub fn small_design() -> Design {
  Design {
    title: "Arctic warming",
    unit: "K",
    regions: ["arctic"],
    test_period: Years { first: 2000, last: 2002 },
    baseline: Years { first: 2000, last: 2001 },
    future_period: Years { first: 2050, last: 2051 },
    windows: [Years { first: 2050, last: 2050 }, Years { first: 2051, last: 2051 }],
    half_skill_error: 1,
  }
}
