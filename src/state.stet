// The stored data, and the rules that every change to it has to pass.
import error
import server/private_rows { Private }
import server/saved_state { Tx }
import server/store
import ./access
import ./design { Design, Label }
import ./families { Pair }
import ./published { Published }
import ./screening
import ./series { Projection, Series }

pub const max_studies_per_coordinator = 100
pub const max_centers_per_study = 100
pub const max_submissions_per_study = 100
pub const max_submissions_per_center = 20

// A member's name is kept beside their id, since it's published.
pub data Party { id: Text, name: Text }

pub data Study {
  coordinator: Party,
  design: Design,
  centers: List<Party> = [],
  closed_at: Moment? = none,
}

pub fn Study.check_open(self) {
  if @closed_at is not none { fail error.conflict("The study has closed.", code: "closed") }
}

pub fn Study.has_center(self, member_id: Str) -> Bool {
  @centers.any(center => center.id == member_id)
}

// What's known of a submission while it's sealed.
pub data Receipt { center: Party, model: Label, sealed_at: Moment }

pub data StudyIndexes { coordinator: store.Index<Text> }

pub StudyIndexes is store.Indexes<Text, Study> {
  fn add_keys(edit self, _id: Text, study: Study) { @coordinator.add(study.coordinator.id) }
}

pub type State {
  pub studies: store.Table<Text, Study, store.InMemory, StudyIndexes> = store.Table(),

  // By study. Series are large and seldom read, so they're kept on disk.
  pub observations: store.Table<Text, Private<Series>, store.OnDisk> = store.Table(),

  // By study and submission. The submissions' ids sort in the order that they were sealed.
  pub receipts: store.Table<(Text, Text), Receipt> = store.Table(),
  pub projections: store.Table<(Text, Text), Private<Projection>, store.OnDisk> = store.Table(),

  // By study, once it has closed and been weighed.
  pub outcomes: store.Table<Text, Published, store.OnDisk> = store.Table(),

  // By study, beside its outcome. One that an earlier version published has none.
  pub pairs: store.Table<Text, List<Pair>, store.OnDisk> = store.Table(),
}

pub State is store.Tables

pub fn State.is_closed(self, id: Str) -> Bool {
  @studies.get(id) is some(study) and study.closed_at is not none
}

pub const database = saved_state.Database<State>.new()

pub State is saved_state.Stored {
  keeps_members = true
  keeps_jobs = true

  // Each named rule is checked at every change. Those that use `keeps_rule` are proved too.
  fn rules(before: State, after: State, edit tx: Tx) {
    // A new table won't compile until it's listed here.
    State { studies, observations, receipts, projections, outcomes, pairs } = after

    design_is_fixed = studies.all_changes(before.studies, (_, earlier, later) => {
      study = later else return false
      if earlier is some(was) {
        study.coordinator == was.coordinator and study.design == was.design
      } else {
        study.coordinator.id == tx.user_id
      }
    })

    kept_design_is_fixed =
      tx.keeps_rule("a study keeps the coordinator and design that it began with", design_is_fixed)
    proved require kept_design_is_fixed

    by_coordinator =
      studies.all_old_rows(before.studies, study => study.coordinator.id == tx.user_id)
    kept_by_coordinator = tx.keeps_rule("only its coordinator changes a study", by_coordinator)
    proved require kept_by_coordinator

    is_impartial = studies.all_changes(before.studies, (_, _, later) => {
      later is some(study) and not study.has_center(study.coordinator.id)
    })

    tx.guard_rule("a study's coordinator isn't one of its centers", is_impartial)

    held_by_coordinator = observations.all_changes(before.observations, (id, _, later) => {
      later is some(row)
        and row.owner == tx.user_id
        and studies.get(id) is some(study)
        and study.coordinator.id == tx.user_id
    })

    kept_held_by_coordinator =
      tx.keeps_rule("only a study's coordinator holds its observations", held_by_coordinator)
    proved require kept_held_by_coordinator

    by_own_center = receipts.all_changes(
      before.receipts,
      (key, earlier, later) => match (earlier, later) {
        (none, some(sealed)) => sealed.center.id == tx.user_id
          and projections.has(key)
          and studies.get(key.0) is some(study)
          and study.has_center(tx.user_id)
        (some(withdrawn), none) => withdrawn.center.id == tx.user_id and not projections.has(key)
        else => false
      },
    )

    kept_by_own_center =
      tx.keeps_rule("a center seals and withdraws only its own submissions", by_own_center)
    proved require kept_by_own_center

    stays_sealed = projections.all_changes(
      before.projections,
      (key, earlier, later) => match (earlier, later) {
        (none, some(sealed)) => sealed.owner == tx.user_id and receipts.has(key)
        (some(_), none) => not receipts.has(key)
        else => false
      },
    )

    kept_stays_sealed = tx.keeps_rule(
      "a projection comes and goes with its receipt, and is never edited",
      stays_sealed,
    )
    proved require kept_stays_sealed

    closing_is_final = studies.all_old_rows(before.studies, study => study.closed_at is none)
      and observations.all_changes(before.observations, (id, _, _) => not before.is_closed(id))
      and receipts.all_changes(before.receipts, ((id, _), _, _) => not before.is_closed(id))
    kept_closing_is_final = tx.keeps_rule("a closed study's inputs never change", closing_is_final)
    proved require kept_closing_is_final

    published_once = outcomes.all_changes(before.outcomes, (id, earlier, later) => {
      earlier is none
        and before.is_closed(id)
        and later is some(published)
        and published.outcome.map(model => model.submission)
          == receipts.all().under(id).keys().map(key => key.1)
    })

    tx.guard_rule(
      "an outcome is saved once, and has just its closed study's submissions",
      published_once,
    )

    saved_together = outcomes.all_changes(before.outcomes, (id, _, _) => pairs.has(id))
      and pairs.all_changes(before.pairs, (id, earlier, _) => {
        earlier is none and outcomes.has(id) and not before.outcomes.has(id)
      })

    tx.guard_rule("a study's pairs are saved with its outcome, and never change", saved_together)

    // Only a proof may look inside anyone's series, so these aren't checked as the server runs.
    if not tx.skips_proof {
      proved require new_observations_are_sound(before, after)
      proved require new_projections_are_sound(before, after)
    }
  }
}

spec fn new_observations_are_sound(before: State, after: State) -> Bool {
  every id: Text {
    row = after.observations.row(id)
    if row != before.observations.row(id) and access.contents(row) is some(observed) {
      after.studies.row(id) is some(study) and screening.is_plausible(study.design, observed)
    }
  }
}

spec fn new_projections_are_sound(before: State, after: State) -> Bool {
  every key: (Text, Text) {
    row = after.projections.row(key)
    if row != before.projections.row(key) and access.contents(row) is some(sealed) {
      after.studies.row(key.0) is some(study)
        and screening.is_plausible(study.design, sealed.test)
        and screening.is_plausible(study.design, sealed.future)
        and screening.covers_baseline(study.design, sealed.test)
        and screening.reaches_last_year(sealed.test)
        and screening.covers_each_month(study.design, sealed.test)
        and screening.changes_are_plausible(study.design, sealed.test, sealed.future)
    }
  }
}
