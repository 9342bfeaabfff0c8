// Takes series from a request, and tells the sender what's wrong with one that doesn't fit.
import error
import server/http
import ./design { Design }
import ./series { Misfit, Sent, Series }

// Room for the most values that a design can ask for, even in indented JSON.
pub const large_body = http.Options { max_body: 8 << 20, cpu: 2s }

type Part = test | future

pub fn test_series(design: Design, sent: Sent) -> Series {
  series.arrange_test(design, sent) catch misfit { fail refusal(:test, misfit) }
}

pub fn future_series(design: Design, sent: Sent) -> Series {
  series.arrange(design, design.future_period, sent) catch misfit { fail refusal(:future, misfit) }
}

fn refusal(part: Part, misfit: Misfit) -> error.Error {
  match misfit {
    :unknown_region => error.new(
      422,
      "The {part} series have a region that the design doesn't.",
      code: "unknown_region",
    )
    :missing_region(region) =>
      error.new(422, "There's no {part} series for regions[{region}].", code: "missing_region")
    :wrong_length(region, months) => error.new(
      422,
      "The {part} series for regions[{region}] needs {months} months, with null for a missing one.",
      code: "wrong_length",
    )
    :too_sparse(region, needed) => error.new(
      422,
      "The {part} series for regions[{region}] needs {needed} months with a value and a baseline.",
      code: "too_sparse",
    )
  }
}
