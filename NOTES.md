# Notes

## Open questions
- **Must a tester's changes obey the definition?** The spec doesn't say. Here they must, since its
  promises about relations and unique fields would otherwise end at the first edit. The price is
  that a tester can't plant an out-of-range number to see how a screen copes.
- **Who may read a data set?** The spec calls only overlays private. Here anyone who has a data
  set's id, which can't be guessed, may read its records and make an overlay on it.

## Rules that must always hold
1. The same definition and seed give me identical records, in whatever order I ask for them.
2. A child names a parent exactly when that parent lists the child, even after my changes.
3. A unique field never repeats, even after my changes, and a definition with too few possible
   values is refused.
4. Every record fits its definition: its values are in range, no parent has too many children, and
   an order is dated after its customer's signup.
5. Nobody else sees or changes my overlay, and my changes never touch the shared records.
6. A change that I was told is saved stays until I reset it, and a reset brings back exactly the
   generated records.
