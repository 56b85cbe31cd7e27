// The stored data, and the rules that it follows. No generated record is ever stored.
import server/private_rows { Private }
import server/saved_state { Tx }
import server/store

// `definition` is the JSON of a Definition that was accepted.
pub data Dataset { definition: Text }

pub data DatasetIndexes { owner: store.Index<Text> }

DatasetIndexes is store.Indexes<Text, Private<Dataset>> {
  fn add_keys(edit self, _id: Text, dataset: Private<Dataset>) { @owner.add(dataset.owner) }
}

pub type OverlayName = Text where 1 <= it.size <= 200, "must have 1 to 200 bytes"

// It keeps its own copy of the definition, so that a designer who deletes a data set doesn't take
// other people's work with it.
pub data Overlay { dataset: Text, name: OverlayName, definition: Text }

pub type State {
  // By id alone, since people other than the owner look them up.
  pub datasets: store.Table<Text, Private<Dataset>, store.InMemory, DatasetIndexes> = store.Table(),
  // By owner and id.
  pub overlays: store.Table<(Text, Text), Private<Overlay>> = store.Table(),
}

pub State is store.Tables

pub const database = saved_state.Database<State>.new()

// Deletes all that a removed member stored. The library calls it as that member.
pub fn State.remove_member(edit self, edit tx: Tx, _member_id: Str) {
  State { datasets: _, overlays: _ } = self  // A new table won't compile until it's listed here.
  for id in @datasets.all_with_key(it => it.owner, tx.user_id).keys() { @datasets.remove(id) }
  _ = @overlays.remove_range(:under(tx.user_id))
}

pub State is saved_state.Stored {
  keeps_members = true

  // This runs after every change, whichever route made it. If a rule is broken, nothing is saved.
  fn rules(before: State, after: State, edit tx: Tx) {
    State { datasets, overlays } = after  // A new table won't compile until it's listed here.

    own_datasets = datasets.all_old_rows(before.datasets, row => row.owner == tx.user_id)
      and datasets.all_new_values(before.datasets, row => row.owner, id => id == tx.user_id)
    tx.guard_rule("a member can add and remove only their own data sets", own_datasets)

    never_edited = datasets.all_changes(before.datasets, (_, was, now) => {
      was is none or now is none or was == now
    })

    tx.guard_rule("a data set is never edited", never_edited)

    tx.guard_rule(
      "a member has at most 100 data sets",
      datasets.count_by(it => it.owner, tx.user_id) <= 100,
      message: "You have 100 data sets already. Delete one first.",
    )

    own_overlays = overlays.all_changes(before.overlays, ((owner, _), _, _) => owner == tx.user_id)
      and overlays.all_new_values(before.overlays, row => row.owner, id => id == tx.user_id)

    tx.guard_rule("a member can change only their own overlays", own_overlays)

    tx.guard_rule(
      "a member has at most 100 overlays",
      overlays.count_under(tx.user_id) <= 100,
      message: "You have 100 overlays already. Delete one first.",
    )
  }
}
