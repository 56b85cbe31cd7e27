// The stored data, and the rules that it follows. No generated record is ever stored.
import server/private_rows { Private }
import server/saved_state { Tx }
import server/store

// `definition` is the JSON of a Definition that was accepted.
pub data Dataset { definition: Text }

pub data DatasetIndexes { owner: store.Index<Text> }

DatasetIndexes is store.Indexes<Text, Private<Dataset>> {
  fn add_keys(edit self, _id: Text, dataset: Private<Dataset>) { @owner.add(dataset.owner) }
}

pub type State {
  // By id alone, since people other than the owner look them up.
  pub datasets: store.Table<Text, Private<Dataset>, store.InMemory, DatasetIndexes> = store.Table(),
}

pub State is store.Tables

pub const database = saved_state.Database<State>.new()

// Deletes all that a removed member stored. The library calls it as that member.
pub fn State.remove_member(edit self, edit tx: Tx, _member_id: Str) {
  State { datasets: _ } = self  // A new table won't compile until it's listed here.
  for id in @datasets.all_with_key(it => it.owner, tx.user_id).keys() { @datasets.remove(id) }
}

pub State is saved_state.Stored {
  keeps_members = true

  // This runs after every change, whichever route made it. If a rule is broken, nothing is saved.
  fn rules(before: State, after: State, edit tx: Tx) {
    State { datasets } = after  // A new table won't compile until it's listed here.

    own_datasets = datasets.all_old_rows(before.datasets, row => row.owner == tx.user_id)
      and datasets.all_new_values(before.datasets, row => row.owner, id => id == tx.user_id)
    tx.guard_rule("a member can add and remove only their own data sets", own_datasets)

    never_edited = datasets.all_changes(before.datasets, (_, was, now) => {
      was is none or now is none or was == now
    })

    tx.guard_rule("a data set is never edited", never_edited)

    tx.guard_rule(
      "a member has at most 100 data sets",
      datasets.count_by(it => it.owner, tx.user_id) <= 100,
      message: "You have 100 data sets already. Delete one first.",
    )
  }
}
