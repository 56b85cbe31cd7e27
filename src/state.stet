// The stored data, and the rules that it follows. No generated record is ever stored.
part proofs/state

import server/private_rows { Private }
import server/saved_state { Tx }
import server/store { SavedKey }
import ./access
import ./edits
import ./schema { RecordKey, Schema }
import ./validity
import ./values { Value }
import ./view { Change, View }

// `definition` is the JSON of a Definition that was accepted.
pub data Dataset { definition: Text }

pub data DatasetIndexes { owner: store.Index<Text> }

DatasetIndexes is store.Indexes<Text, Private<Dataset>> {
  fn add_keys(edit self, _id: Text, dataset: Private<Dataset>) { @owner.add(dataset.owner) }
}

pub type OverlayName = Text where 1 <= it.size <= 200, "must have 1 to 200 bytes"

// It keeps its own copy of the definition, so that a designer who deletes a data set doesn't take
// other people's work with it.
pub data Overlay { dataset: Text, name: OverlayName, definition: Text }

// A member's quotas, over all of their overlays.
const max_changes = 10_000
const max_text_changed = 20_000_000

// The owner, the overlay's id, the type's place in the definition, and the record's id.
pub type ChangeKey = (Text, Text, Int, Int)

// It's frozen so that a request can load all of an overlay's changes without copying them.
pub type ChangeRow = Private<Frozen<Change>>

pub data ChangeIndexes { text_bytes: store.Index<Text> }

ChangeIndexes is store.Indexes<ChangeKey, ChangeRow> {
  fn add_keys(edit self, _key: ChangeKey, row: ChangeRow) {
    @text_bytes.add_amount(row.owner, row.read_for_index(@text_bytes).text_bytes())
  }
}

// The owner, the overlay's id, and the type's place in the definition.
pub type TypeKey = (Text, Text, Int)

pub type State {
  // By id alone, since people other than the owner look them up.
  pub datasets: store.Table<Text, Private<Dataset>, store.InMemory, DatasetIndexes> = store.Table(),
  // By owner and id.
  pub overlays: store.Table<(Text, Text), Private<Overlay>> = store.Table(),
  pub changes: store.Table<ChangeKey, ChangeRow, store.InMemory, ChangeIndexes> = store.Table(),
  // The highest id of a record that was added and then deleted, which is all that's kept of those.
  pub retired_ids: store.Table<TypeKey, Private<Int>> = store.Table(),
}

pub State is store.Tables

pub const database = saved_state.Database<State>.new()

// Deletes all that a removed member stored. The library calls it as that member.
pub fn State.remove_member(edit self, edit tx: Tx, _member_id: Str) {
  claim if (old self).is_valid() { @is_valid() }

  // A new table won't compile until it's listed here.
  State { datasets: _, overlays: _, changes: _, retired_ids: _ } = self
  for id in @datasets.all_with_key(it => it.owner, tx.user_id).keys() { @datasets.remove(id) }
  _ = @changes.remove_range(:under(tx.user_id))
  _ = @retired_ids.remove_range(:under(tx.user_id))
  _ = @overlays.remove_range(:under(tx.user_id))
  proof emptying_keeps_it_valid(old self, self)
}

pub State is saved_state.Stored {
  keeps_members = true

  // This runs after every change, whichever route made it. If a rule is broken, nothing is saved.
  fn rules(before: State, after: State, edit tx: Tx) {
    // A new table won't compile until it's listed here.
    State { datasets: _, overlays: _, changes: _, retired_ids: _ } = after

    own_datasets = after.alters_only_datasets_of(tx.user_id, before)
    kept_own_datasets =
      tx.keeps_rule("a member can add and remove only their own data sets", own_datasets)
    proved require kept_own_datasets

    kept_never_edited = tx.keeps_rule("a data set is never edited", after.edits_no_dataset(before))
    proved require kept_never_edited

    own_overlays = after.alters_only_overlays_of(tx.user_id, before)
    kept_own_overlays =
      tx.keeps_rule("a member can change only their own overlays, and what's in them", own_overlays)
    proved require kept_own_overlays

    kept_in_an_overlay =
      tx.keeps_rule("every change and retired id is in an overlay", after.orphans_no_row(before))
    proved require kept_in_an_overlay

    tx.guard_rule(
      "a member has at most 100 data sets",
      after.datasets.count_by(it => it.owner, tx.user_id) <= 100,
      message: "You have 100 data sets already. Delete one first.",
    )

    tx.guard_rule(
      "a member has at most 100 overlays",
      after.overlays.count_under(tx.user_id) <= 100,
      message: "You have 100 overlays already. Delete one first.",
    )

    tx.guard_rule(
      "a member has at most 10,000 changed records, with 20 MB of text",
      after.changes.count_under(tx.user_id) <= max_changes
        and after.changes.sum_by(it => it.text_bytes, tx.user_id) <= max_text_changed,
      message: "You have too many changes. Reset an overlay first.",
    )

    // These are proved and never run, since a reset of 10,000 changes would take too long.
    if not tx.skips_proof {
      proved require after.drops_changes_only_by_reset_or_delete(before)
      proved require after.uses_no_id_twice(before)
      proved require after.alters_one_overlay_at_most(before, tx.user_id)
      proved require if before.is_valid() { after.is_valid() }
    }
  }
}

inline fn State.alters_only_datasets_of(self, member: Str, before: State) -> Bool {
  @datasets.all_old_rows(before.datasets, row => row.owner == member)
    and @datasets.all_new_values(before.datasets, row => row.owner, owner => owner == member)
}

inline fn State.edits_no_dataset(self, before: State) -> Bool {
  @datasets.all_changes(before.datasets, (_, was, now) => was is none or now is none or was == now)
}

// An overlay has rows in three tables: its own, its changes and its retired ids.
inline fn State.alters_only_overlays_of(self, member: Str, before: State) -> Bool {
  alters_own_rows(member, before.overlays, @overlays, key => key.0)
    and alters_own_rows(member, before.changes, @changes, key => key.0)
    and alters_own_rows(member, before.retired_ids, @retired_ids, key => key.0)
}

// Whether each row that's written or removed is under this member's key, and each that's written
// is private to them.
inline fn alters_own_rows<K: SavedKey, V: Equal + Copy + Owned, By: store.Indexes<K, Private<V>>>(
  member: Str,
  was: store.Table<K, Private<V>, store.InMemory, By>,
  now: store.Table<K, Private<V>, store.InMemory, By>,
  owner_of: fn(K) -> Str,
) -> Bool {
  now.all_changes(was, (key, _, _) => owner_of(key) == member)
    and now.all_new_values(was, row => row.owner, owner => owner == member)
}

// Whether each change and retired id that's written is in an overlay, and an overlay that's removed
// leaves neither behind.
inline fn State.orphans_no_row(self, before: State) -> Bool {
  @writes_in_overlays(before.changes, @changes, key => (key.0, key.1))
    and @writes_in_overlays(before.retired_ids, @retired_ids, key => (key.0, key.1))
    and @overlays.all_changes(before.overlays, (key, _, now) => {
      now is not none or (@changes.count_under(key) == 0 and @retired_ids.count_under(key) == 0)
    })
}

inline fn State.writes_in_overlays<K: SavedKey, V: Equal + Copy + Owned, By: store.Indexes<K, V>>(
  self,
  was: store.Table<K, V, store.InMemory, By>,
  now: store.Table<K, V, store.InMemory, By>,
  overlay_of: fn(K) -> (Text, Text),
) -> Bool {
  now.all_changes(was, (key, _, row) => row is none or @overlays.has(overlay_of(key)))
}
