# Endless sample data endpoints

An HTTP service that serves millions of consistent, related fake records from a definition and a
seed, and stores only the changes that its callers make.

## Running it

    stet build
    tmp/main        # serves at http://127.0.0.1:8080, and keeps its data in data/

`HOST`, `PORT` and `DATA` change those, and `HOSTS` lists the names that it answers to. In another
shell, sign up and create the example shop, which has a million customers and 4.5 million orders:

    field() { python3 -c "import json, sys; print(json.load(sys.stdin)['$1'])"; }
    API=http://127.0.0.1:8080
    AUTH="Authorization: Bearer $(curl -s $API/join --json '{"name": "ann", "password": "a long password"}' | field token)"
    SHOP=$(curl -s $API/datasets -H "$AUTH" --json @examples/shop.json | field id)

    curl "$API/datasets/$SHOP/records/customers?offset=999998"
    curl $API/datasets/$SHOP/records/customers/7/orders

Then change it in an overlay that only you can see:

    MINE=$API/overlays/$(curl -s $API/overlays -H "$AUTH" --json '{"dataset": "'$SHOP'", "name": "checkout"}' | field id)
    curl -X PATCH $MINE/records/customers/7 -H "$AUTH" --json '{"plan": "team"}'
    curl $MINE/records/products -H "$AUTH" --json '{"title": "Kite", "sku": "KITE-1", "price": 19.99}'
    curl -X DELETE "$MINE/records/customers/8?cascade=true" -H "$AUTH"
    curl -X POST $MINE/records/customers/8/reset -H "$AUTH"
    curl -X POST $MINE/reset -H "$AUTH"

## Definitions

A definition is a `seed` and a list of `types`, as in [examples/shop.json](examples/shop.json). A
type has a `name`, `fields`, and either a `count` or one `parent` field. Its records get an `id`,
from 1 up. A field has a `name` and a `kind`, and can only refer to types and fields above it.
[examples/school.json](examples/school.json) shows the settings that the shop doesn't use.

| Kind | Settings | Value |
|-|-|-|
| `number` | `min`, `max`, `places` (0) | A number in that range |
| `boolean` | `percent_true` (50) | true or false |
| `choice` | `options`, each a `value` and a `weight` (1) | One of those texts |
| `date` | `from`, `to` | A day in that range |
| `date` | `after`, `to`, optionally `within_days` | A day after another field's, such as `placed`, or the parent's, such as `customer_id.signup` |
| `text` | `pattern` | See below |
| `parent` | `type`, `min` (0), `max`, `listed_as` | The id of a parent. Each has `min` to `max` of these records |
| `reference` | `type`, `listed_as` | The id of a record of that type |

`listed_as` names the parent's list of these children, and is the child type's name by default.

**A `reference` is spread thinly.** No record is named more often than twice the average, rounded
up. Each size of family from 1 to that limit is about equally common, and the other records have
none. So with 500,000 `tickets` that refer to a million customers, half of the customers have one,
and none has two. With 1,001 that refer to 1,000, about half have none, and none has over three.

For larger families, use a `parent` field in place of the `count` and the `reference`. Its `min` and
`max` set each family's size, and so the number of records: with a `max` of 9, a million customers
have 4.5 million. If the `count` has to stay, refer to a type that has fewer records.

In a pattern, `{city}` is a word from a list, `{digit*6}` is six of them, `{@first_name}` repeats a
text field of the same record, `{city|lower}` has A to Z in lower case, and `{{` is a brace. The
lists are digit, hex, letter, first_name, last_name, city, country, street, company, adjective,
product and color.

`"unique": true` suits a number, a text, a date with `from`, or a choice with equal weights. If it
has fewer possible values than its type has records, the definition gets 400 `too_few_values`. What
a pattern repeats from another field doesn't add to its possible values.

## Routes

| Route | Who | What |
|-|-|-|
| `POST /join`, `/login` | anyone | Takes `name` and `password`, and returns a `token` |
| `POST /logout`, `DELETE /me` | a member | Ends the session, or deletes the account and all that it stored |
| `POST /datasets`, `GET /datasets` | a member | Creates a data set from a definition, or lists your own |
| `GET /datasets/ID` | anyone | Its definition |
| `DELETE /datasets/ID` | its designer | |
| `POST /overlays`, `GET /overlays` | a member | Creates an overlay from `dataset` and `name`, or lists your own |
| `POST /overlays/ID/reset`, `DELETE /overlays/ID` | its owner | Undoes all of its changes, or deletes it |
| `GET BASE/records/TYPE` | | A page, as `items` and `total`. Takes `offset`, `limit` up to 200, and a query |
| `GET BASE/records/TYPE/ID` | | One record |
| `GET BASE/records/TYPE/ID/LIST` | | A page of its children, which takes the same |
| `POST /overlays/ID/records/TYPE` | its owner | Adds a record, given every field |
| `PATCH /overlays/ID/records/TYPE/ID` | its owner | Sets some fields |
| `DELETE /overlays/ID/records/TYPE/ID` | its owner | Deletes a record. If others name it, this needs `?cascade=true`, which deletes them too |
| `POST /overlays/ID/records/TYPE/ID/reset` | its owner | Puts an edited or deleted record back as it's generated, and returns it |

`BASE` is `/datasets/ID`, which anyone may read, or `/overlays/ID`, which only its owner may. A write
may have an `Idempotency-Key`. An error has an `error` code, a `message`, and the `field` if one is
at fault.

Pages on any site may call the routes under `/datasets` and `/overlays`, and send their token to all
of them. A data set reads the same with a good token, a wrong one or none. A page may send a header
of its own, such as `X-Requested-With`, only to read a data set. An overlay doesn't allow one, nor
does any other route that needs a token, so a browser won't send such a call.

A record that you add and then delete, directly or by a cascade, counts toward neither quota. Its id
isn't given to another record until the whole overlay is reset.

A reset or a delete refuses what it has no use for, and then changes nothing. A body gets 400 unless
it's empty or `{}`, or gives `DELETE /me` a `password`. A query name gets 400, with that name as its
`field`, unless it begins with `_` or is `cascade` on a record's delete.

Resetting a record affects no other, and frees its share of the quotas. So after a cascade, reset
the parent first and then each child that you want. If the generated record would clash with your
other changes, it gets the 409 that an edit would: `no_such_parent`, `too_many_children`,
`not_unique`, `date_too_early` or `date_too_late`. A record that you added gets 409 `not_generated`.

## Queries

Any list can be filtered and sorted. `total` then counts the matches, and `offset` and `limit` page
through them. In an overlay, a query goes by the records as they are now.

    curl "$API/datasets/$SHOP/records/customers?plan=team&email.has=lopez&sort=last_name,-signup"

| Write | For |
|-|-|
| `FIELD=value` or `FIELD.is=value` | Exactly that value, or any of several if it's repeated. A field named `offset`, `limit` or `sort` needs the `.is` |
| `FIELD.min=value`, `FIELD.max=value` | A number or a date within those bounds, inclusive |
| `FIELD.has=text` | A text or a choice that contains the text, ignoring the case of A to Z |
| `sort=a,-b` | An order by one to three fields, where `-` means descending |

A record has to pass every filter. Values are written as in a record, without quotes, and
URL-encoded. `id` and parent and reference fields are numbers, and numbers compare by exact value.
Texts and choices sort by code points, false comes before true, and ties keep the list's usual
order. A mistake gets 400 with the query name as its `field`, but an unknown name that begins with
`_` is ignored.

A list that was generated with over 5,000,000 records needs an `is` filter, on `id` or on a unique,
parent or reference field, that by itself leaves at most that many. Otherwise it gets 422
`list_too_large`. On a parent's list of that size, a filter on another parent or reference field is
counted over the whole type. So `shops/1/sales?clerk=2` gets 422 if the shop and the clerk each have
over 5,000,000 sales, however few they share.

An `is` filter on one of those fields goes straight to its records, and any other query works
through the whole list. Sorting the shop's 4.5 million orders by date takes about 3 s, with or
without bounds on that date. A query that isn't done in 30 s gets 504, and one may get 429 or 503
while many long ones are under way.

**A long chain of dates can run out of time.** A date that follows a parent's is worked out through
each parent in its chain, at about 0.7 s for each parent and each million records. So a query on it
gets 504 once the records times those parents come to about 40 million, or sooner on a slow or busy
machine. With 5,000,000 records, a chain of 7 parents took 23 s, and one of 10 got 504. The times
add up if a query uses several such dates. To stay within that, shorten the chain, or narrow the
list by an `is` filter on a parent or a reference.

## What's proved, and what isn't

The proofs are about calls that return, and take the store's library on trust. Most of them cover
one step of a request, such as checking an edit or saving it. That each route takes the right steps,
for the record or page that you asked for, is only tested. So are writing the answer as JSON, and
storing a definition: that it reads back as it was sent, and that an overlay's copy is its data set's.

Proved of a definition that's accepted:
- Each field is generated from the range, options, weights, parent type and `after` date that the
  definition gives it. This trusts the code that reads a decimal or a date.
- A generated number or date is in its range, whether or not it's unique.
- An option of weight 0 never comes up. For a unique field that's only tested, as below.
- A `parent` field gives each parent from `min` to `max` children.
- A unique field passes the check for `too_few_values` exactly when it has a possible value for each
  record. A pattern's possible values are its word lists' sizes multiplied, leaving out the fields
  that it repeats.

Proved of every data set, and of every overlay after any series of requests:
- A unique field never repeats, and each number and date is in its range.
- Each `parent` or `reference` names a record that exists, and no parent has over `max` children.
- A date that follows another is after that of the same record, or of the parent that it names now,
  and is within `to` and `within_days`.
- A type's list has each of its records once, by id. A parent's list has each record that names it
  once, and no other. A page is the part of that list that was asked for, with the right `total`.

The first three are stated in src/validity.stet. They're proved of an empty store, and to be kept by
every write. Nothing checks them again as stored changes are loaded, so they rely on later releases
generating the same records.

Proved of every route that writes:
- It can't change another member's data sets, overlays or changed records, or edit a data set.
- It changes records in one overlay at most, unless it leaves you with no overlays, as deleting your
  account does. An overlay that's deleted leaves no changes behind.
- If it resets anything, it resets either a whole overlay, or one generated record and nothing else.
  The only other change that it can drop is an added record.
- It can't give a deleted record's id to another, or forget that the id was used, unless it leaves
  the whole overlay as a reset does.

Proved of the steps that read and change an overlay:
- You see the generated records, with your own changes to that overlay and no others. Anyone else's
  overlay gets the same 404 as one that doesn't exist.
- A delete takes a record and its descendants, and nothing else. Those that were added leave no
  change behind to count toward a quota.
- An added record never takes the id of a generated one, or of one that's been added or deleted
  since the overlay was last reset.
- Resetting an overlay leaves none of its changes, and touches no other overlay.
- Resetting a record puts back exactly the generated record, and leaves every other change in every
  overlay as it was. That it's refused only when it has to be is only tested.

Proved of a query that's answered, once its filters have been read from the URL:
- It finds exactly the plain list's records that pass every filter, whatever has changed. `total` is
  how many there are. A page has only those records, and as many as were asked for and are left.
- The step that picks a page agrees with a full sort. But that a query's pages come in the order you
  asked for, and show each match just once, is only tested.

The compiler checks that compiling a definition, generating a record and answering a query use no
clock, random source, file or other state, so the order of requests can't matter.

Checked on every write: the quotas. They don't count the replies that are kept for repeated writes.

Only tested:
- That a good definition or change is accepted, that a bad one gets the right status, and that an
  edit sets just the fields that it gives. These are compared with a plain model that stores every
  record, on two fixed definitions and many random ones. One of them is also run through the server,
  with resets, crashes and power cuts.
- That a choice is refused if it lists an option twice, or if it's unique and its weights differ. The
  first keeps a unique choice from repeating a text, and the second from using an option of weight 0.
- That a query is read rightly from its URL, is refused only for a mistake or for its size, and puts
  its matches in the right order, each on one page. The plain model answers random queries as the
  records change. The built server sorts the whole shop, and 5,000,000 of the longest texts. How
  long that takes was measured by hand.
- That bounding a date and sorting by it takes about as long as the sort alone. The two are timed on
  the built server.
- That a text follows its pattern, that a tester's boolean or choice is one of its options, and that
  weights are followed. One test reads a million emails from the built server.
- That a `reference` names no record more often than twice the average, rounded up.
- That no whole reply tells an outsider anything about an overlay. That's tried with edits, adds,
  deletes, resets and full quotas, and on every route in two worlds. Timing isn't compared.
- That requests which race are kept apart, and that changes survive crashes and disk faults.
- That the largest pages, and edits and resets of dates in large families, finish within a request's
  limits.
- That resetting a record frees its share of both quotas, and isn't done again under the same
  `Idempotency-Key`.
- That a reset or a delete refuses what it would ignore. Drawn bodies and query names are sent to
  each such route that the server has.
- That each route's preflight lets a page send its token, and that no token changes how a data set
  reads. No browser is run.
- That what's stored doesn't grow as records are added and deleted.
- That deleting an account deletes all that it stored.
- That records stay the same from one release to the next. Samples of both examples are pinned, and
  between them they have every kind of field and every setting.
- That a query which runs out of time gets an error, and that others are served meanwhile. This
  takes 30 s, so the gate leaves it out. After `stet build`, run it with:

      DATA=$(mktemp -d) PROGRAM=$PWD/tmp/main PORT=8081 URL=http://127.0.0.1:8081 stet run slow/out_of_time.stet

  slow/date_chain.stet runs the same way, and times 4.5 million dates that follow four parents.
