// What the stored rows mean.
part of state

// The change that's saved for one record of an overlay.
pub spec fn State.change(self, owner: Text, overlay: Text, type_index: Int, id: Int) -> Change? {
  row = try @changes.row((owner, overlay, type_index, id))
  (try row.read(private_rows.read_as(owner))).value
}

// No record that was added to this type and then dropped had a higher id.
pub spec fn State.retired_id(self, owner: Text, overlay: Text, type_index: Int) -> Int {
  row = @retired_ids.row((owner, overlay, type_index)) else return 0
  row.read(private_rows.read_as(owner)) else 0
}

// Whether the view is this overlay: its definition, with its changes and no others.
pub spec fn State.shows(self, owner: Text, overlay: Text, view: View) -> Bool {
  @overlays.row((owner, overlay)) is some(row)
    and row.read(private_rows.read_as(owner)) is some(stored)
    and access.schema_of(stored.definition) returns _
    and if access.schema_of(stored.definition) returns schema {
      identical(schema, some(view.schema))
    }
    and every type_index: Size {
      every id: Int {
        identical(view.change(type_index, id), @change(owner, overlay, type_index, id))
      }
    }
}

// Whether this overlay is as it was in `before`: its own row, its changes and its retired ids.
pub spec fn State.leaves_untouched(self, before: State, owner: Text, overlay: Text) -> Bool {
  identical(@overlays.row((owner, overlay)), before.overlays.row((owner, overlay)))
    and (every key: ChangeKey {
      if key.0 == owner and key.1 == overlay {
        identical(@changes.row(key), before.changes.row(key))
      }
    })
    and every key: TypeKey {
      if key.0 == owner and key.1 == overlay {
        identical(@retired_ids.row(key), before.retired_ids.row(key))
      }
    }
}

pub spec fn State.touches_only(self, before: State, owner: Text, overlay: Text) -> Bool {
  every member: Text {
    every id: Text {
      (member == owner and id == overlay) or @leaves_untouched(before, member, id)
    }
  }
}

pub spec fn State.has_no_changes_in(self, owner: Text, overlay: Text) -> Bool {
  every key: ChangeKey {
    if key.0 == owner and key.1 == overlay { @changes.row(key) is none }
  }
}

// Whether nothing is left of what was done in this overlay.
pub spec fn State.is_reset(self, owner: Text, overlay: Text) -> Bool {
  @has_no_changes_in(owner, overlay)
    and every type_index: Int { @retired_ids.row((owner, overlay, type_index)) is none }
}

// Whether this is `before` with these records of the overlay deleted. A generated one is marked,
// and an added one leaves no row to count toward a quota.
pub spec fn State.has_deleted(
  self,
  before: State,
  owner: Text,
  overlay: Text,
  schema: Schema,
  keys: [RecordKey],
) -> Bool {
  every key: ChangeKey {
    if key.0 == owner
        and key.1 == overlay
        and keys.any(it => it.type_index == key.2 and it.id == key.3) {
      if key.3 <= schema.count(key.2) {
        @change(owner, overlay, key.2, key.3) is some(:deleted)
      } else {
        @changes.row(key) is none and key.3 <= @retired_id(owner, overlay, key.2)
      }
    } else {
      identical(@changes.row(key), before.changes.row(key))
    }
  }
}

// Whether this overlay's retired ids are no lower than in `before`, and all others are the same.
pub spec fn State.only_raises_retired_ids(self, before: State, owner: Text, overlay: Text) -> Bool {
  every key: TypeKey {
    identical(@retired_ids.row(key), before.retired_ids.row(key))
      or (key.0 == owner
        and key.1 == overlay
        and @retired_ids.row(key) is some(row)
        and row.owner == owner
        and @retired_id(owner, overlay, key.2) >= before.retired_id(owner, overlay, key.2))
  }
}

// A saved change is only dropped along with all of its overlay's, by a reset of its record, or by
// deleting a record that was added, whose id is then retired.
spec fn State.drops_changes_only_by_reset_or_delete(self, before: State) -> Bool {
  every key: ChangeKey {
    if before.changes.row(key) is not none and @changes.row(key) is none {
      @is_reset(key.0, key.1) or @resets_just(before, key) or @retires(before, key)
    }
  }
}

spec fn State.retires(self, before: State, key: ChangeKey) -> Bool {
  key.3 <= @retired_id(key.0, key.1, key.2) and every view: View {
    if before.shows(key.0, key.1, view) { key.3 > view.schema.count(key.2) }
  }
}

// An id stays retired until its overlay is reset, and a new row is for a higher one unless its
// record is a generated one.
spec fn State.uses_no_id_twice(self, before: State) -> Bool {
  every key: ChangeKey {
    if key.3 <= before.retired_id(key.0, key.1, key.2) {
      (key.3 <= @retired_id(key.0, key.1, key.2) or @is_reset(key.0, key.1))
        and if before.changes.row(key) is none and @changes.row(key) is not none {
          every view: View {
            if before.shows(key.0, key.1, view) { key.3 <= view.schema.count(key.2) }
          }
        }
    }
  }
}

// No other change is altered, and the record is a generated one, so an added id is never freed.
spec fn State.resets_just(self, before: State, key: ChangeKey) -> Bool {
  @changes.differs_only_at(before.changes, key)
    and identical(@retired_ids, before.retired_ids)
    and every view: View {
      if before.shows(key.0, key.1, view) { 1 <= key.3 <= view.schema.count(key.2) }
    }
}

// One write touches one overlay, unless it leaves the member with no overlays at all.
spec fn State.alters_one_overlay_at_most(self, before: State, member: Text) -> Bool {
  (every overlay: Text { @overlays.row((member, overlay)) is none }) or every owner: Text {
    every overlay: Text {
      @leaves_untouched(before, owner, overlay) or @touches_only(before, owner, overlay)
    }
  }
}

// Every overlay's records fit its definition, and no change is left over from one that's gone.
pub spec fn State.is_valid(self) -> Bool {
  opaque
  every owner: Text {
    every overlay: Text { @has_valid(owner, overlay) }
  }
}

pub spec fn State.has_valid(self, owner: Text, overlay: Text) -> Bool {
  (if @overlays.row((owner, overlay)) is none { @has_no_changes_in(owner, overlay) })
    and every view: View {
      if @shows(owner, overlay, view) { validity.is_valid(view) }
    }
}

pub proof fn a_new_server_is_valid() { claim State {}.is_valid() }

proof fn other_overlays_stay_valid(before: State, after: State, owner: Text, overlay: Text) {
  require before.is_valid(), after.touches_only(before, owner, overlay)
  require after.has_valid(owner, overlay)
  claim after.is_valid()

  prove every member: Text {
    every id: Text { after.has_valid(member, id) }
  } by {
    if member != owner or id != overlay {
      an_untouched_overlay_stays_valid(before, after, member, id)
    }
  }
}

proof fn an_untouched_overlay_stays_valid(before: State, after: State, owner: Text, overlay: Text) {
  require before.is_valid(), after.leaves_untouched(before, owner, overlay)
  claim after.has_valid(owner, overlay)

  prove before.has_valid(owner, overlay)
}

proof fn an_empty_overlay_is_valid(state: State, owner: Text, overlay: Text) {
  require state.has_no_changes_in(owner, overlay)
  claim state.has_valid(owner, overlay)

  prove every view: View {
    if state.shows(owner, overlay, view) { validity.is_valid(view) }
  } by {
    validity.generated_records_are_valid(view)
  }
}

// This covers a reset, and the removal of a member.
pub proof fn emptying_keeps_it_valid(before: State, after: State) {
  require every owner: Text {
    every overlay: Text {
      after.has_no_changes_in(owner, overlay) or after.leaves_untouched(before, owner, overlay)
    }
  }

  claim if before.is_valid() { after.is_valid() }

  if before.is_valid() {
    prove every owner: Text {
      every overlay: Text { after.has_valid(owner, overlay) }
    } by {
      if after.has_no_changes_in(owner, overlay) {
        an_empty_overlay_is_valid(after, owner, overlay)
      } else {
        an_untouched_overlay_stays_valid(before, after, owner, overlay)
      }
    }
  }
}

pub proof fn creating_keeps_it_valid(before: State, after: State, owner: Text, overlay: Text) {
  require before.overlays.row((owner, overlay)) is none, after.touches_only(before, owner, overlay)
  require identical(after.changes, before.changes)
  claim if before.is_valid() { after.is_valid() and after.has_no_changes_in(owner, overlay) }

  if before.is_valid() { emptying_keeps_it_valid(before, after) }
}

pub proof fn saving_keeps_it_valid(
  before: State,
  after: State,
  owner: Text,
  overlay: Text,
  view: View,
  key: RecordKey,
  values: [Value],
) {
  require before.shows(owner, overlay, view), edits.is_safe_to_save(view, key, values)
  require identical(after, State { ..before, changes: after.changes })
  require after.changes.differs_only_at(before.changes, (owner, overlay, key.type_index, key.id))
  require after.change(owner, overlay, key.type_index, key.id) is some(:saved(saved))
    and saved == values
  claim if before.is_valid() { after.is_valid() }

  if before.is_valid() {
    prove every next: View {
      if after.shows(owner, overlay, next) { edits.is_with_saved(next, view, key, values) }
    }

    other_overlays_stay_valid(before, after, owner, overlay)
  }
}

pub proof fn deleting_keeps_it_valid(
  before: State,
  after: State,
  owner: Text,
  overlay: Text,
  view: View,
  keys: [RecordKey],
) {
  require before.shows(owner, overlay, view), edits.is_safe_to_delete(view, keys)
  require identical(after.overlays, before.overlays),
    after.has_deleted(before, owner, overlay, view.schema, keys)
  require after.only_raises_retired_ids(before, owner, overlay)
  claim if before.is_valid() { after.is_valid() }

  if before.is_valid() {
    prove every next: View {
      if after.shows(owner, overlay, next) { edits.is_without(next, view, keys) }
    }

    other_overlays_stay_valid(before, after, owner, overlay)
  }
}

pub proof fn reverting_keeps_it_valid(
  before: State,
  after: State,
  owner: Text,
  overlay: Text,
  view: View,
  key: RecordKey,
) {
  require before.shows(owner, overlay, view), edits.is_safe_to_revert(view, key)
  require identical(after, State { ..before, changes: after.changes })
  require after.changes.differs_only_at(before.changes, (owner, overlay, key.type_index, key.id))
  require after.changes.row((owner, overlay, key.type_index, key.id)) is none
  claim if before.is_valid() { after.is_valid() }

  if before.is_valid() {
    prove every next: View {
      if after.shows(owner, overlay, next) { edits.is_with_reverted(next, view, key) }
    }

    other_overlays_stay_valid(before, after, owner, overlay)
  }
}
