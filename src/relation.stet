// Which children belong to which parent, worked out in constant time from either end. Parents and
// children are positions, counted from 0.
//
// The children are shuffled into one long row of places, and the parents into a row of seats. Each
// seat gets a run of places. Seats go in pairs that share `least + most` places, split by a roll.
// So each parent's count is uniform from `least` to `most`, and yet finding where a run begins
// doesn't take adding up the runs before it.
import ./definition { FamilySize, RecordCount, max_records }
import ./dice { Dice }
import ./shuffle { Shuffle }

pub type Relation { seats: Shuffle, places: Shuffle, split: Split }
  claim is_workable(@seats.size, @places.size, @split)

// Children have somewhere to go, and no place's number overflows.
spec fn is_workable(parents: Int, children: Int, split: Split) -> Bool {
  parents <= max_records
    and children <= 1 << 60
    and parents * (split.least + split.most) <= 1 << 60
    and if children > 0 { parents > 0 and split.most > 0 }
}

data Split { least: Size, most: Size, dice: Dice } where least <= most

fn Split.pair_size(self) -> Int { @least + @most }

// How many of a pair's places go to its first seat.
fn Split.first_share(self, pair: Int) -> Int {
  claim never panics
  claim @least <= result <= @most

  @least + @dice.roll(pair, @most - @least + 1)
}

fn Split.places_before(self, seat: Int) -> Int {
  pair = seat / 2
  pair * @pair_size() + if seat % 2 == 1 { @first_share(pair) } else { 0 }
}

// Gives each parent `least` to `most` children, which decides how many children there are.
pub fn Relation.between(
  parents: RecordCount,
  least: FamilySize,
  most: FamilySize,
  dice: Dice,
) -> Relation {
  require least <= most

  split = Split { least, most, dice }
  Relation.of(parents, split.places_before(parents), split)
}

// Shares a fixed number of children among the parents, unevenly.
pub fn Relation.spread(parents: RecordCount, children: RecordCount, dice: Dice) -> Relation {
  require parents > 0 or children == 0

  most = if parents == 0 { 0 } else { (2 * children).ceil_div(parents) }
  Relation.of(parents, children, Split { least: 0, most, dice })
}

fn Relation.of(parents: Size, children: Size, split: Split) -> Relation {
  proved require is_workable(parents, children, split)

  Relation {
    seats: Shuffle { size: parents, dice: split.dice.named("seats") },
    places: Shuffle { size: children, dice: split.dice.named("places") },
    split,
  }
}

pub fn Relation.parent_count(self) -> Int { @seats.size }

pub fn Relation.child_count(self) -> Int { @places.size }

// The runs are cut off where the children end, and the last seat takes any that are left over.
fn Relation.run_start(self, seat: Int) -> Int {
  require seat >= 0
  claim never panics
  claim 0 <= result <= @places.size

  if seat >= @seats.size { @places.size } else { min(@split.places_before(seat), @places.size) }
}

fn Relation.seat_at(self, place: Int) -> Int {
  require 0 <= place < @places.size
  claim never panics
  claim 0 <= result < @seats.size

  pair = place / @split.pair_size()
  is_first = place % @split.pair_size() < @split.first_share(pair)
  min(if is_first { 2 * pair } else { 2 * pair + 1 }, @seats.size - 1)
}

pub fn Relation.family_size(self, parent: Int) -> Int {
  require 0 <= parent < @parent_count()
  claim never panics
  claim result >= 0

  seat = @seats.forward(parent)
  @run_start(seat + 1) - @run_start(seat)
}

// Returns the child that's at `rank` in this parent's list.
pub fn Relation.child_at(self, parent: Int, rank: Int) -> Int {
  require 0 <= parent < @parent_count(), 0 <= rank < @family_size(parent)
  claim never panics

  @places.backward(@run_start(@seats.forward(parent)) + rank)
}

pub fn Relation.parent_of(self, child: Int) -> Int {
  require 0 <= child < @child_count()
  claim never panics
  claim 0 <= result < @parent_count()

  @seats.backward(@seat_at(@places.forward(child)))
}

// Returns where the child is in its parent's list.
pub fn Relation.rank_of(self, child: Int) -> Int {
  require 0 <= child < @child_count()
  claim never panics

  place = @places.forward(child)
  place - @run_start(@seat_at(place))
}

pub proof fn a_listed_child_names_that_parent(relation: Relation, parent: Int, rank: Int) {
  require 0 <= parent < relation.parent_count(), 0 <= rank < relation.family_size(parent)
  claim 0 <= relation.child_at(parent, rank) < relation.child_count()
  claim relation.parent_of(relation.child_at(parent, rank)) == parent
  claim relation.rank_of(relation.child_at(parent, rank)) == rank

  seat = relation.seats.forward(parent)
  place = relation.run_start(seat) + rank
  a_place_has_one_seat(relation, seat, place)
  shuffle.no_place_is_shared(relation.seats, parent, relation.seats.backward(seat))
}

pub proof fn a_named_parent_lists_that_child(relation: Relation, child: Int) {
  require 0 <= child < relation.child_count()
  claim 0 <= relation.parent_of(child) < relation.parent_count()
  claim 0 <= relation.rank_of(child) < relation.family_size(relation.parent_of(child))
  claim relation.child_at(relation.parent_of(child), relation.rank_of(child)) == child

  place = relation.places.forward(child)
  shuffle.no_place_is_shared(relation.places, child, relation.places.backward(place))
}

pub proof fn families_keep_to_their_sizes(
  parents: RecordCount,
  least: FamilySize,
  most: FamilySize,
  dice: Dice,
  parent: Int,
) {
  require least <= most, 0 <= parent < parents
  claim least <= Relation.between(parents, least, most, dice).family_size(parent) <= most
}

proof fn a_place_has_one_seat(relation: Relation, seat: Int, place: Int) {
  require 0 <= seat < relation.seats.size
  require relation.run_start(seat) <= place < relation.run_start(seat + 1)
  claim 0 <= place < relation.places.size and relation.seat_at(place) == seat
}
