# Reviews

## 2027-01-07, at 9f9d32c

**No bug found.**

### Tried, on the built server
- 22,500 random edits, adds, cascades and resets on 90 small data sets, each followed by a random
  query, with 43 kills and restarts. All agreed with a plain model written for this review.
- Resets by a stranger, in one of two overlays, with the 10,000 changes used up, repeated under a key
  after a kill, and racing an edit for the same email. A type and a list named `reset`.
- Odd ids, offsets, query strings, numbers, dates, texts and patterns, and misspelled settings.
- A chain of 990 dates, a parent with 990,000 children, 4,100 options, and sorts of 5,000,000.
- An overlay changed and deleted during a query, and other callers during 40 long queries.
- Deleting an account that has 100 data sets, 100 overlays and 10,000 changes, and killing the server
  at once. Reusing a deleted account's name.
- A second server on the same data, and a data file cut short. Both are reported, and it won't start.

### For the owner to decide
README.md or NOTES.md allows each of these, but they could hurt a user. The worst is first.

1. **A list of under 5,000,000 can be too slow to query, even on an idle server.** Add `shipments`,
   `deliveries` and `reviews` to the shop. Give each one record per record of the type before it, and
   a date `on` within 7 days after that parent's, starting from an order's `shipped`.
   `?on.min=2022-01-01&on.max=2026-12-31&sort=-on` took 15 s on shipments and 22 s on deliveries, and
   got 504 on reviews. The ticket for queries said that they work on any list of that size.
2. **Added and deleted records use up the quota for good.** After adding and deleting a record 10,000
   times, as a test suite might, the overlay looks untouched but the next add gets 409. Resetting
   those records gets 404. Only resetting or deleting the whole overlay frees their places.
3. **Two records can each block the other's reset,** which is NOTES.md's open question. It happens
   when customers 7 and 8 swap emails, and also with dates. Give a child a date within 7 days after
   its parent's, and move both later in steps, the parent by 12 days. The parent's reset gets 409
   `date_too_late`, and the child's `date_too_early`. The tester has to edit or delete one first.
4. **A repeat under an `Idempotency-Key` doesn't always get the first reply.** Repeating the reset of
   a 5 KB record gets 409 `already_done`. And once a member has made 100,000 writes with keys, which
   took 29 s, further ones get 429 with just the message `too_many`. Writes without a key still work.
5. **A cascade within the quota can be too slow.** Deleting a parent of 9,000 children, whose type is
   named by 600 reference fields, gets 422 and changes nothing. With 300 it took 0.9 s.
