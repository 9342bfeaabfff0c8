// Takes series from a request, and tells the sender what's wrong with one that doesn't fit.
import error { Sentence }
import server/http
import ./design { Design }
import ./screening { Misfit }
import ./series { Projection, Sent, Series }

// Room for the most values that a design can ask for, even in indented JSON.
pub const large_body = http.Options { max_body: 8 << 20, cpu: 2s }

type Part = test | future

pub fn observations(design: Design, sent: Sent) -> Series {
  claim if succeeds { series.holds(design, result, sent) }

  observed = in_part(:test, () => screening.arrange_test(design, sent))
  in_part(:test, () => screening.check_plausible(design, design.test_period, observed))
  observed
}

// The order of these steps decides which of several faults is reported (see NOTES.md).
pub fn projection(design: Design, sent_test: Sent, sent_future: Sent) -> Projection {
  test = in_part(:test, () => screening.arrange_test(design, sent_test))
  future = in_part(:future, () => screening.arrange(design, design.future_period, sent_future))
  in_part(:test, () => screening.check_plausible(design, design.test_period, test))
  in_part(:future, () => screening.check_plausible(design, design.future_period, future))
  in_part(:test, () => screening.check_baseline(design, test))
  in_part(:test, () => screening.check_last_year(test))
  in_part(:test, () => screening.check_each_month(design, test))
  in_part(:future, () => screening.check_changes(design, test, future))
  Projection { test, future }
}

fn in_part<T>(part: Part, step: fn() -> T fails Misfit) -> T {
  step() catch misfit { fail refusal(part, misfit) }
}

fn refusal(part: Part, misfit: Misfit) -> error.Error {
  match misfit {
    :unknown_region => error.new(
      422,
      "The {part} series have a region that the design doesn't.",
      code: "unknown_region",
    )
    :missing_region(region) =>
      error.new(422, "There's no {part} series for regions[{region}].", code: "missing_region")
    :wrong_length(region, months) => error.new(
      422,
      "The {part} series for regions[{region}] needs {months} months, with null for a missing one.",
      code: "wrong_length",
    )
    :too_sparse(region, needed) => error.new(
      422,
      "The {part} series for regions[{region}] needs {needed} months with a value and a baseline.",
      code: "too_sparse",
    )
    // The message is logged, so it leaves out the value.
    :implausible(region, year, month) => {
      date: Sentence = "{two_digits(year / 100)}{two_digits(year % 100)}-{two_digits(month)}"
      error.new(
        422,
        "The {part} series for regions[{region}] is outside the plausible bounds in {date}.",
        code: "implausible",
      )
    }
    :sparse_baseline(region, needed) => error.new(
      422,
      "The {part} series for regions[{region}] needs {needed} months with a value in the baseline.",
      code: "sparse_baseline",
    )
    :ends_early(region) => error.new(
      422,
      "The {part} series for regions[{region}] has no value in its last year. Continue it with its scenario.",
      code: "ends_early",
    )
    :sparse_month(region, month) => error.new(
      422,
      "The {part} series for regions[{region}] needs {month_names[month - 1]} in half of the baseline's years.",
      code: "sparse_month",
    )
    :implausible_change(region, window) => error.new(
      422,
      "The change for regions[{region}] in windows[{window}] is further from 0 than max_change.",
      code: "implausible_change",
    )
  }
}

// A Sentence takes numbers, but not the text that `zero_pad` returns.
fn two_digits(number: Int) -> Sentence { "{number / 10}{number % 10}" }

// A Sentence takes Literals, and those in `time.month_names` aren't.
const month_names: [Literal; 12] = [
  "January", "February", "March", "April", "May", "June", "July", "August", "September", "October",
  "November", "December",
]
