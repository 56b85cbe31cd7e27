// A definition, as its designer writes it in JSON.
import format
import json { Json }
import time
import ./values { Places }
import ./weights { Weight }

// The most records that a type may have. It keeps every id exact in JavaScript.
pub const max_records = 1_000_000_000_000

pub type RecordCount = Int where 0 <= it <= max_records

// How many children one parent may be given.
pub type FamilySize = Int where 0 <= it <= 10_000

// The name of a type or a field, which is safe to put in a URL.
pub type Name = Text where is_name(it), "must be 1 to 64 letters, digits, _ or -"

fn is_name(text: Str) -> Bool {
  1 <= text.size <= 64 and text.bytes.all(c => c.is_letter() or c.is_digit() or c is '_' | '-')
}

pub data Definition { seed: Int, types: Types }
pub Definition is Json { is_saved = true }

pub type Types = List<TypeDefinition> where 1 <= it.size <= 100, "must have 1 to 100 types"

// A type has either a count, or a field of the kind `parent`, which decides its count.
pub data TypeDefinition { name: Name, count: RecordCount?, fields: Fields }
pub type Fields = List<FieldDefinition> where it.size <= 100, "may have at most 100 fields"
pub data FieldDefinition { name: Name, kind: format.Flat<Kind>, unique: Bool = false }

pub type Kind =
  | number(NumberKind)
  | boolean(BooleanKind)
  | choice(ChoiceKind)
  | date(DateKind)
  | text(TextKind)
  | parent(ParentKind)
  | reference(ReferenceKind)

pub Kind is Json { tag = :member("kind") }

pub data NumberKind { min: json.Number, max: json.Number, places: Places = 0 }
pub data BooleanKind { percent_true: Percent = 50 }
pub type Percent = Int where 0 <= it <= 100
pub data ChoiceKind { options: List<Option> }
pub data Option { value: Text, weight: Weight = 1 }

// It has either `from` or `after`. `after` names an earlier date field, as in "placed", or one of
// the parent's by way of the parent field, as in "customer_id.signup".
pub data DateKind { from: time.Date?, to: time.Date, after: Text?, within_days: DayCount? }
pub type DayCount = Int where 1 <= it <= 1_000_000

pub data TextKind { pattern: Text }

// `type_name` is an earlier type, and `listed_as` is what its records call their list of these
// children.
pub data ParentKind { type_name: Name, min: FamilySize = 0, max: FamilySize, listed_as: Name? }
pub data ReferenceKind { type_name: Name, listed_as: Name? }
pub ParentKind is Json { type_name as "type" }
pub ReferenceKind is Json { type_name as "type" }
