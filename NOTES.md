# Notes

## Open questions
- **Must a tester's changes obey the definition?** The spec doesn't say. Here they must, since its
  promises about relations and unique fields would otherwise end at the first edit. The price is
  that a tester can't plant an out-of-range number to see how a screen copes. Also, an edit changes
  one record, so a date whose children must follow `within_days` moves only in small steps, and
  with `within_days` of 1 it can't move while it has children.
- **Who may read a data set?** The spec calls only overlays private. Here anyone who has a data
  set's id, which can't be guessed, may read its records and make an overlay on it.
- **Should `|lower` change letters such as É?** It changes only A to Z. That's enough for the word
  lists, but not for a designer's own text that a pattern repeats. Changing it would alter records
  that exist, against rule 1, so it would take a new modifier.
- **How much of the server may one caller use?** The spec sets no limit, and reads have no rate
  limit. Anyone who has a data set's id may ask for a page that takes 2 s of CPU time or has 120 MB,
  if the definition is extreme. A member's slowest write holds up other writes for a second. Outside
  the quotas, a member may have 100,000 replies kept for repeated writes, or about 400 MB.

## Rules that must always hold
1. The same definition and seed give me identical records, in whatever order I ask for them.
2. A child names a parent exactly when that parent lists the child, even after my changes.
3. A unique field never repeats, even after my changes, and a definition with too few possible
   values is refused.
4. Every record fits its definition: its values are in range, no parent has too many children, and
   an order is dated after its customer's signup.
5. Nobody else sees or changes my overlay, and my changes never touch the shared records.
6. A change that I was told is saved stays until I reset it, and a reset brings back exactly the
   generated records.

## Other rules
Definitions
- A data set can't be edited. Post the new definition as another data set.
- Adding or moving a field leaves the other fields' values as they were. Renaming a field or a type
  changes its values, and changing a count reshuffles its unique fields and relations.
- "After" means on a later day, so a date's `to` has to be later than that of the date it follows.
  A date can follow a `parent`'s date, but not a `reference`'s.
- A pattern can't repeat a unique field.
- An option whose weight is 0 is never generated, but a tester may set it.
- No field is ever null or missing.

Lists
- A type's list is in the order of its ids. A list of children is in an order that the seed fixes,
  and then come those that were added or moved there, by id.

Overlays
- A value that's wrong in itself gets 400, and one that clashes with another field or record 409.
  A date that follows another gets 409 whether it's too early or too late.
- A text field takes any text, whatever its pattern. Unique texts are compared exactly, so "Ann" and
  "ann" differ.
- Editing a field doesn't change a text that repeated it, such as an email made from a name.
- A parent can't be given more than `max` children, but may have fewer than `min`, since a new one
  starts with none.
- A deleted record's id isn't used again until the overlay is reset.
- An overlay goes on working after its data set is deleted.

Limits
- A definition has at most 64 KiB and 100 types. A type has at most 100 fields and 10^12 records,
  and a `parent` field's `max` is at most 10,000.
- A number has at most 15 digits, 9 of them after the point. A text field has at most 1,000 bytes,
  and a pattern 100 parts. A choice's options are only limited by the definition's size.
- A definition is shown with its defaults filled in, so a large one may be too long to post again.
- A member has at most 100 data sets, 100 overlays, and 10,000 edited, added or deleted records with
  20 MB of text between them. Past that, a write gets 409.
- A write that's repeated under its `Idempotency-Key` within a day isn't done again. It gets the
  first reply if that had at most 4 KiB, and otherwise 409 `already_done`.
- A write that needs over a second of CPU time gets 422, and nothing is saved. The slowest edit to a
  date takes about half that. A delete reaches it at about two million pairs of a record that goes
  and a field that could name it, and then has to be made in parts.
