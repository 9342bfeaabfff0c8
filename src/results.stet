// The routes that publish a closed study's weights, ranges and pairs, to anyone.
import error
import json { Json }
import server/http { Anyone, Request }
import server/store
import server/verbs { Verbs }
import ./access
import ./design { Amount, Design, Years }
import ./families { Coefficient, Pair }
import ./outcome { Outcome }
import ./published { Published }
import ./ranges { Member, Spread }
import ./state { database, Receipt, State }
import ./weights { Weight }

pub fn add_routes(edit router: http.Router<Text>) {
  router.read("GET /studies/:id/results", show)
  router.read("GET /studies/:id/results/without/:family", show_without)
  router.read("GET /studies/:id/results/pairs", show_pairs)
}

data ModelView {
  submission: Text,
  center: Text,
  model: Text,
  family: Int,
  weight: Weight,
  error: Amount,
  months_compared: Int,
  copy_of: Text?,
}

data FamilyView is Json { family: Int, weight: Weight, submissions: List<Text> }

// `shift` is there only when a family is left out, and is null if there's no spread.
data RangeView {
  region: Text,
  window: Years,
  spread: Spread?,
  shift: Spread?? = none,
  submissions: List<Member>,
}

data PairView {
  a: Text,
  b: Text,
  error_correlation: Coefficient?,
  bias_correlation: Coefficient?,
  related: Bool,
}

ModelView is Json { writes_null = true }
RangeView is Json { writes_null = true }
PairView is Json { writes_null = true }

pub data Results is Json {
  models: List<ModelView>,
  families: List<FamilyView>,
  ranges: List<RangeView>,
}

pub data ResultsWithout is Json { left_out: FamilyView, ranges: List<RangeView> }
pub data PairList is Json { pairs: List<PairView> }

fn show(_: Anyone, request: Request, id: Str) -> Results {
  database.read(request, state => of_study(state, id))
}

fn show_without(_: Anyone, request: Request, id: Str, family: Int) -> ResultsWithout {
  database.read(request, state => without_family(state, id, family))
}

fn show_pairs(_: Anyone, request: Request, id: Str) -> PairList {
  database.read(request, state => pair_list(state, id))
}

pub fn of_study(state: State, id: Str) -> Results {
  claim if succeeds {
    state.studies.row(id) is some(study)
      and study.closed_at is not none
      and state.outcomes.row(id) is some(published)
      and shows_ranges(result.ranges, study.design, published, none)
      and result.models.map(model => (model.submission, model.family, model.weight))
        == published.outcome.map(
          model => (model.submission, model.rating.family, model.rating.weight)
        )
  }

  design = access.study(state, id).design
  published = published_of(state, id)
  Results {
    models: model_views(state.receipts, id, published.outcome),
    families: family_views(published.outcome),
    ranges: range_views(design, published, none),
  }
}

pub fn without_family(state: State, id: Str, family: Int) -> ResultsWithout {
  claim if succeeds {
    state.studies.row(id) is some(study)
      and study.closed_at is not none
      and state.outcomes.row(id) is some(published)
      and shows_ranges(result.ranges, study.design, published, family)
      and result.left_out.family == family
  }

  design = access.study(state, id).design
  published = published_of(state, id)
  families = family_views(published.outcome)
  left_out = families.first_where(view => view.family == family) else fail error.not_found()
  ResultsWithout { left_out, ranges: range_views(design, published, family) }
}

pub fn pair_list(state: State, id: Str) -> PairList {
  claim if succeeds {
    state.is_closed(id)
      and state.outcomes.row(id) is some(published)
      and state.pairs.row(id) is some(compared)
      and result.pairs.size == compared.size
      and every at, view in result.pairs { view.shows(compared[at], published.outcome) }
  }

  _ = access.study(state, id)
  outcome = published_of(state, id).outcome
  pairs = state.pairs.get(id)
    else fail error.conflict("The study was published before pairs were kept.", code: "no_pairs")
  PairList {
    pairs: pairs.map(pair => PairView {
      a: outcome[pair.a].submission,
      b: outcome[pair.b].submission,
      error_correlation: pair.likeness.error_correlation,
      bias_correlation: pair.likeness.bias_correlation,
      related: pair.likeness.related,
    }),
  }
}

spec fn PairView.shows(self, pair: Pair, outcome: Outcome) -> Bool {
  outcome.get(pair.a)?.submission == some(@a)
    and outcome.get(pair.b)?.submission == some(@b)
    and @error_correlation == pair.likeness.error_correlation
    and @bias_correlation == pair.likeness.bias_correlation
    and @related == pair.likeness.related
}

// There's one view for each region and then each window, under that region's name and those years.
// It lists just the submissions that take part there, and its numbers are theirs.
spec fn shows_ranges(
  views: [RangeView],
  design: Design,
  published: Published,
  left_out_family: Int?,
) -> Bool {
  views.size == design.regions.size * design.windows.size and every place, view in views {
    (region, window) = (place / design.windows.size, place % design.windows.size)
    design.regions.get(region) == some(view.region)
      and view.window == design.windows[window]
      and published.is_listed(view.submissions, region, window, left_out_family)
      and ranges.is_spread(view.submissions, view.spread)
  }
}

fn published_of(state: State, id: Str) -> Published {
  if not state.is_closed(id) {
    fail error.conflict("The study hasn't closed.", code: "open")
  }

  state.outcomes.get(id)
    else fail error.conflict("The study is being weighed. Try again in a moment.", code: "weighing")
}

fn model_views(
  receipts: store.Table<(Text, Text), Receipt>,
  id: Str,
  outcome: Outcome,
) -> List<ModelView> {
  outcome.map(model => {
    receipt = receipts.get((id, model.submission)) else panic("a closed study keeps its receipts")
    ModelView {
      submission: model.submission,
      center: receipt.center.name,
      model: receipt.model,
      family: model.rating.family,
      weight: model.rating.weight,
      error: model.rating.error,
      months_compared: model.rating.months_compared,
      copy_of: model.rating.copy_of.map(original => outcome[original].submission),
    }
  })
}

fn family_views(outcome: Outcome) -> List<FamilyView> {
  outcome.group_by(model => model.rating.family).map((family, members) => FamilyView {
    family,
    weight: members.sum(model => model.rating.weight),
    submissions: members.map(model => model.submission),
  })
}

fn range_views(design: Design, published: Published, left_out_family: Int?) -> List<RangeView> {
  claim shows_ranges(result, design, published, left_out_family)

  List.filled_by(design.regions.size * design.windows.size, place => {
    (region, window) = (place / design.windows.size, place % design.windows.size)
    range = published.range(region, window, left_out_family)
    RangeView {
      region: design.regions[region],
      window: design.windows[window],
      spread: range.spread,
      shift: left_out_family.map(
        _ => shift(published.range(region, window, none).spread, range.spread)
      ),
      submissions: range.members,
    }
  })
}

fn shift(whole: Spread?, rest: Spread?) -> Spread? { (try whole).shift_to(try rest) }
