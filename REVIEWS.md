# Reviews

## 2027-01-07, at 9f9d32c

**No bug found.**

### Tried, on the built server
- 22,500 random edits, adds, cascades and resets on 90 small data sets, each followed by a random
  query, with 43 kills and restarts. All agreed with a plain model written for this review.
- Resets by a stranger, in one of two overlays, with the 10,000 changes used up, repeated under a key
  after a kill, and racing an edit for the same email. A type and a list named `reset`.
- Odd ids, offsets, query strings, numbers, dates, texts and patterns, and misspelled settings.
- A chain of 990 dates, a parent with 990,000 children, 4,100 options, and sorts of 5,000,000.
- An overlay changed and deleted during a query, and other callers during 40 long queries.
- Deleting an account that has 100 data sets, 100 overlays and 10,000 changes, and killing the server
  at once. Reusing a deleted account's name.
- A second server on the same data, and a data file cut short. Both are reported, and it won't start.

### For the owner to decide
README.md or NOTES.md allows each of these, but they could hurt a user. The worst is first.

1. **A list of under 5,000,000 can be too slow to query, even on an idle server.** Add `shipments`,
   `deliveries` and `reviews` to the shop. Give each one record per record of the type before it, and
   a date `on` within 7 days after that parent's, starting from an order's `shipped`.
   `?on.min=2022-01-01&on.max=2026-12-31&sort=-on` took 15 s on shipments and 22 s on deliveries, and
   got 504 on reviews. The ticket for queries said that they work on any list of that size.
2. **Added and deleted records use up the quota for good.** After adding and deleting a record 10,000
   times, as a test suite might, the overlay looks untouched but the next add gets 409. Resetting
   those records gets 404. Only resetting or deleting the whole overlay frees their places.
3. **Two records can each block the other's reset,** which is NOTES.md's open question. It happens
   when customers 7 and 8 swap emails, and also with dates. Give a child a date within 7 days after
   its parent's, and move both later in steps, the parent by 12 days. The parent's reset gets 409
   `date_too_late`, and the child's `date_too_early`. The tester has to edit or delete one first.
4. **A repeat under an `Idempotency-Key` doesn't always get the first reply.** Repeating the reset of
   a 5 KB record gets 409 `already_done`. And once a member has made 100,000 writes with keys, which
   took 29 s, further ones get 429 with just the message `too_many`. Writes without a key still work.
5. **A cascade within the quota can be too slow.** Deleting a parent of 9,000 children, whose type is
   named by 600 reference fields, gets 422 and changes nothing. With 300 it took 0.9 s.

## 2027-01-07, second review, at bca3ca5

**One bug found.** It loses no data, and gives no wrong record.

### Bug: a page that sends its token can't read a data set
A screen on another site that sends its bearer token with every call works while `BASE` is an
overlay, and is blocked once `BASE` is the data set. With `API` and `SHOP` as in README.md, this is
what a browser asks before such a call:

    curl -i -X OPTIONS $API/datasets/$SHOP/records/customers -H 'Origin: http://localhost:3000' \
      -H 'Access-Control-Request-Method: GET' -H 'Access-Control-Request-Headers: authorization'

- **The right answer** has `authorization` in `access-control-allow-headers`, as it does for an
  overlay's records and for `GET /datasets`. README.md says that anyone may read a data set, and that
  pages on any site may call its routes. From curl, the same GET with the token gets 200.
- **The program** answers 204, and allows only `content-type`, `idempotency-key`, `last-event-id` and
  `stet-unattended`. By the Fetch standard a browser then never sends the GET, and the page gets a
  network error. I saw the reply, but had no browser to try it in.
- It's the same for one record, a parent's list and `GET /datasets/ID`. That last is the only route
  that shows a tester someone else's definition. A page that leaves its token off can call them all.

### Tried, on the built server
- Preflights and errors as another site sees them. Fields named `Limit`, `token`, `__proto__` and the
  like. 2,999 ids in one query. Malformed, deeply nested and oddly labeled bodies.
- Definitions that are stored, shown and posted again, and their records sent back as edits: 64-bit
  seeds, exponents, the years 0000 and 9999, NULs, and repeated JSON names.
- Data saved by the first release (c82a01e), opened by this one. Its pages, changes, sessions and
  kept replies were the same.
- 42,000 writes by four members at once, with six stops and kills, and the data behind a link. Another
  10,000 large ones, which compact the journal. Every acknowledged change that I checked was kept.
- A disk that takes no more, which gives 507 and changes nothing. One flipped bit, which is reported.
- One `Idempotency-Key` from 12 callers at once, from a new session, after a 409, and on another record.
- A half-second reset racing an edit that clashes with it, 20 times. Just one of them won each time.
- Queries and the slowest edits during steady reads, writes, 120 MB pages and abandoned queries.

### For the owner to decide
1. **A `reference` is spread less believably than README.md suggests.** Add 500,000 `tickets` that
   refer to the shop's customers, and no customer has two, so a screen never shows such a list. With
   1,001 records that refer to 1,000, over half of those get none, and none gets over three. Changing
   this would change the records of data sets that exist.
2. **A page can't send a header of its own to an overlay.** A preflight that asks for
   `x-requested-with` is allowed it on a data set's records, but not on an overlay's. So a screen whose
   client adds such a header has to drop it. README.md doesn't say so.
3. **`POST /overlays/ID/reset` ignores a body.** Sent `{"type": "customers", "id": 7}`, by someone who
   guesses at how to reset one record, it resets the whole overlay and answers 204.
