# Notes

## Rules that must always hold
1. The same definition and seed give me identical records, in whatever order I ask for them.
2. A child names a parent exactly when that parent lists the child, even after my changes.
3. A unique field never repeats, even after my changes, and a definition with too few possible
   values is refused.
4. Every record fits its definition: its values are in range, no parent has too many children, and
   an order is dated after its customer's signup.
5. Nobody else sees or changes my overlay, and my changes never touch the shared records.
6. A change that I was told is saved stays until I change that record again or reset it. A reset, of
   one record or a whole overlay, brings back exactly what's generated there, and leaves each of my
   other changes as it was, in every overlay.
7. Paging through a query gives me exactly the plain list's records that match, each once, in the
   order I asked for, with the right `total`, even after my changes. The answer never depends on
   what was asked before it, or on any other overlay.
8. Resetting a record or an overlay, or deleting a record, an overlay or a data set, never goes
   ahead while ignoring part of what I sent.
9. However often I add records and delete them again, I have as much room as before, and no id is
   used twice until I reset the overlay.

## Other rules
Definitions
- Adding or moving a field leaves the other fields' values as they were. Renaming a field or a type
  changes its values, and changing a count reshuffles its unique fields and relations.
- "After" means on a later day, so a date's `to` has to be later than that of the date it follows.
  A date can follow a `parent`'s date, but not a `reference`'s.
- A pattern can't repeat a unique field.
- No field is ever null or missing.

Lists
- A list of children is in an order that the seed fixes, and then come those that were added or
  moved there, by id.

Queries
- A number is written as in JSON, so `2.5e1` is 25, but `+5`, `.5` and `05` get 400. Zeros that end
  its fraction don't count toward the limits on digits.
- A `+` is a space, a `%` that begins no escape is itself, and a value that isn't UTF-8 gets 400.
- A field whose name begins with `_` is filtered like any other, and a wrong ending on it gets 400.
  One whose name begins with `-` can only be sorted descending, as in `sort=--x`.
- A list that isn't there gets 404 whatever its filters, and a mistake gets 400 however large the
  list is.

Overlays
- An edit changes one record, so a date whose children must follow `within_days` moves only in small
  steps. With `within_days` of 1, it can't move while it has children.
- A value that's wrong in itself gets 400, and one that clashes with another field or record 409.
  A date that follows another gets 409 whether it's too early or too late.
- A tester may set a text field to any text, whatever its pattern, and a choice to an option whose
  weight is 0. Unique texts are compared exactly, so "Ann" and "ann" differ.
- Editing a field doesn't change a text that repeated it, such as an email made from a name.
- A parent may have fewer than `min` children, since a new one starts with none.
- Two records can each block the other's reset, until one of them is edited or deleted. That happens
  if they've swapped a unique value, or if a parent's date and its child's have both moved far.
- A reset or a delete that has a stray body or query name gets its 400 whether or not the overlay,
  the record or the data set is there. `{}` may have white space, and any content type. An empty
  query name, as in `?=1`, is refused with no `field`.
- An overlay goes on working after its data set is deleted.

Limits
- A definition has at most 64 KiB and 100 types. A type has at most 100 fields and 10^12 records,
  and a `parent` field's `max` is at most 10,000.
- A number has at most 15 digits, 9 of them after the point. A text field has at most 1,000 bytes,
  and a pattern 100 parts. A choice's options are only limited by the definition's size.
- A definition is shown with its defaults filled in, so a large one may be too long to post again.
- A member has at most 100 data sets, 100 overlays, and 10,000 changes with 20 MB of text between
  them. Past that, a write gets 409. A change is a generated record that's edited or deleted, or an
  added one that's still there. One that was added and deleted under an earlier release counts too,
  until its overlay is reset.
- One delete takes at most 10,000 records, counting added ones. Past that it gets 409.
- A write that's repeated under its `Idempotency-Key` within a day isn't done again. It gets the
  first reply if that had at most 4 KiB, and otherwise 409 `already_done`. A member may have 100,000
  such replies kept, outside the quotas, and past that a write that has a key gets 429.
- A write that needs over a second of CPU time gets 422, and nothing is saved. The slowest edit to a
  date takes about half that. A delete reaches it at about two million pairs of a record that goes
  and a field that could name it, and then has to be made in parts.
- Reads have no rate limit, and a wrong token gets 401 from a route that needs one, however often
  it's sent.
