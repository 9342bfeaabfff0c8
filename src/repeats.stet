// Finds a test series that was sealed twice, so that its receipt can warn of it.
import ./series { Series }

pub data SealedTest { submission: Text, test: Series }

// Returns the earliest submission before this one with the same test series. `sealed` has to be in
// the order of sealing. A submission that isn't in it repeats nothing.
pub fn original_of(submission: Str, sealed: [SealedTest]) -> Text? {
  at = try sealed.find_where(each => each.submission == submission)
  original = try sealed[..at].first_where(earlier => earlier.test == sealed[at].test)
  original.submission
}
