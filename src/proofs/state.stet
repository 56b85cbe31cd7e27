// What the stored rows mean.
part of state

// The change that's saved for one record of an overlay.
pub spec fn State.change(self, owner: Text, overlay: Text, type_index: Int, id: Int) -> Change? {
  row = try @changes.row((owner, overlay, type_index, id))
  (try row.read(private_rows.read_as(owner))).value
}

// Whether the view is this overlay: its definition, with its changes and no others.
pub spec fn State.shows(self, owner: Text, overlay: Text, view: View) -> Bool {
  @overlays.row((owner, overlay)) is some(row)
    and row.read(private_rows.read_as(owner)) is some(stored)
    and identical(access.schema_of(stored.definition), some(view.schema))
    and every type_index: Size {
      every id: Int {
        identical(view.change(type_index, id), @change(owner, overlay, type_index, id))
      }
    }
}

// Whether this is `before` with only one overlay's changes altered, and only that overlay added or
// removed.
pub spec fn State.differs_only_in(self, before: State, owner: Text, overlay: Text) -> Bool {
  (every key: (Text, Text) {
    key == (owner, overlay) or identical(@overlays.row(key), before.overlays.row(key))
  })
    and every key: ChangeKey {
      (key.0 == owner and key.1 == overlay) or identical(@changes.row(key), before.changes.row(key))
    }
}

pub spec fn State.has_no_changes_in(self, owner: Text, overlay: Text) -> Bool {
  every key: ChangeKey {
    if key.0 == owner and key.1 == overlay { @changes.row(key) is none }
  }
}

// Whether this is `before` with these records of the overlay marked as deleted.
pub spec fn State.has_deleted(
  self,
  before: State,
  owner: Text,
  overlay: Text,
  keys: [RecordKey],
) -> Bool {
  every key: ChangeKey {
    if key.0 == owner
        and key.1 == overlay
        and keys.any(it => it.type_index == key.2 and it.id == key.3) {
      @change(owner, overlay, key.2, key.3) is some(:deleted)
    } else {
      identical(@changes.row(key), before.changes.row(key))
    }
  }
}

// A saved change is only dropped along with all of its overlay's.
spec fn State.drops_changes_only_by_reset(self, before: State) -> Bool {
  every key: ChangeKey {
    if before.changes.row(key) is not none and @changes.row(key) is none {
      @has_no_changes_in(key.0, key.1)
    }
  }
}

// One write alters the changes of one overlay, unless it leaves the member with no overlays at all.
spec fn State.alters_one_overlay_at_most(self, before: State, member: Text) -> Bool {
  (every overlay: Text { @overlays.row((member, overlay)) is none }) or every one: ChangeKey {
    every other: ChangeKey {
      identical(@changes.row(one), before.changes.row(one))
        or identical(@changes.row(other), before.changes.row(other))
        or (one.0 == other.0 and one.1 == other.1)
    }
  }
}
