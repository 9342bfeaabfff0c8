// The stored data, and the rules that every change to it has to pass.
import server/saved_state { Tx }
import server/store
import ./design { Design }

pub const max_studies_per_coordinator = 100

// A member's name is kept beside their id, since it's published.
pub data Party { id: Text, name: Text }

pub data Study { coordinator: Party, design: Design }

pub data StudyIndexes { coordinator: store.Index<Text> }

pub StudyIndexes is store.Indexes<Text, Study> {
  fn add_keys(edit self, _id: Text, study: Study) { @coordinator.add(study.coordinator.id) }
}

pub type State {
  pub studies: store.Table<Text, Study, store.InMemory, StudyIndexes> = store.Table(),
}

pub State is store.Tables

pub const database = saved_state.Database<State>.new()

pub State is saved_state.Stored {
  keeps_members = true

  fn rules(before: State, after: State, edit tx: Tx) {
    // A new table won't compile until it's listed here.
    State { studies } = after

    design_is_fixed = studies.all_changes(before.studies, (_, earlier, later) => {
      study = later else return false
      if earlier is some(was) {
        study.coordinator == was.coordinator and study.design == was.design
      } else {
        study.coordinator.id == tx.user_id
      }
    })

    tx.guard_rule("a study keeps the coordinator and design that it began with", design_is_fixed)
  }
}
