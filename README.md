# Endless sample data endpoints

This is an HTTP service for developers and testers who need a large, believable data set to try
their screens against. You describe your records in a short definition, and it serves millions of
them at once, with lists, filters and relations that agree with each other. It works out each record
when you ask for it, and the same definition always gives the same records.

Anyone who has a data set's id can read it. A tester who wants to edit, add or delete records makes
an *overlay*, which is a private version that they can reset at any time. Only definitions and those
changes are stored, and never the generated records.

## Trying it

Build the server and start it:

    stet build
    tmp/main

It serves at http://127.0.0.1:8080, and keeps its data in data/. The variables `HOST`, `PORT` and
`DATA` change those, and `HOSTS` lists the names that it answers to.

The rest needs curl 7.82 or later, and Python. In another shell, sign up:

    field() { python3 -c "import json, sys; print(json.load(sys.stdin)['$1'])"; }
    API=http://127.0.0.1:8080
    AUTH="Authorization: Bearer $(curl -s $API/join --json '{"name": "ann", "password": "a long password"}' | field token)"

Create a data set of a million readers, who each have up to four loans dated after they joined:

    LIBRARY=$(curl -s $API/datasets -H "$AUTH" --json '{"seed": 1, "types": [
      {"name": "readers", "count": 1000000, "fields": [
        {"name": "name", "kind": "text", "pattern": "{first_name} {last_name}"},
        {"name": "card", "kind": "text", "pattern": "{digit*8}", "unique": true},
        {"name": "joined", "kind": "date", "from": "2020-01-01", "to": "2025-12-31"}
      ]},
      {"name": "loans", "fields": [
        {"name": "reader_id", "kind": "parent", "type": "readers", "max": 4},
        {"name": "lent", "kind": "date", "after": "reader_id.joined", "to": "2026-12-31"}
      ]}
    ]}' | field id)

Read a record, a page of its children, and the answer to a query. Each reply is shown after a `#`.

    curl -s $API/datasets/$LIBRARY/records/readers/7
    # {"id":7,"name":"Wei Turner","card":"19478307","joined":"2023-03-13"}
    curl -s "$API/datasets/$LIBRARY/records/readers/7/loans?limit=1"
    # {"items":[{"id":375250,"reader_id":7,"lent":"2025-11-07"}],"total":3}
    curl -s "$API/datasets/$LIBRARY/records/readers?name.has=lopez&sort=-joined&limit=1"
    # {"items":[{"id":309600,"name":"Elena Lopez","card":"57068615","joined":"2025-12-31"}],"total":8755}

Then make an overlay, and rename that reader in it. A change that would break the definition is
refused, and a reset undoes all of your changes.

    MINE=$API/overlays/$(curl -s $API/overlays -H "$AUTH" --json '{"dataset": "'$LIBRARY'", "name": "demo"}' | field id)
    curl -s -X PATCH $MINE/records/readers/7 -H "$AUTH" --json '{"name": "Bo Li"}'
    # {"id":7,"name":"Bo Li","card":"19478307","joined":"2023-03-13"}
    curl -s $MINE/records/loans -H "$AUTH" --json '{"reader_id": 7, "lent": "2019-01-01"}'
    # {"error":"date_too_early","message":"lent: it has to be later than the date that it follows","field":"lent"}
    curl -s -X POST $MINE/reset -H "$AUTH"
    curl -s $MINE/records/readers/7 -H "$AUTH"
    # {"id":7,"name":"Wei Turner","card":"19478307","joined":"2023-03-13"}

The rest of this page uses [examples/shop.json](examples/shop.json), which has a million customers
and 4.5 million orders. Create it the same way, from the project's folder:

    SHOP=$(curl -s $API/datasets -H "$AUTH" --json @examples/shop.json | field id)

[NOTES.md](NOTES.md) has the limits and the finer rules.

## Definitions

A definition is a `seed` and a list of `types`. A type has a `name`, `fields`, and either a `count`
or one `parent` field. Its records get an `id`, from 1 up, and are listed in that order. A field has
a `name` and a `kind`, and can only refer to types and fields above it.
[examples/school.json](examples/school.json) shows the settings that the shop doesn't use. A data
set can't be edited, so post a new definition as another data set.

In this table, a setting's default is in parentheses.

| Kind | Settings | Value |
|-|-|-|
| `number` | `min`, `max`, `places` (0) | A number in that range |
| `boolean` | `percent_true` (50) | true or false |
| `choice` | `options`, each a `value` and a `weight` (1) | One of those texts |
| `date` | `from`, `to` | A day in that range |
| `date` | `after`, `to`, optionally `within_days` | A day after another field's, such as `placed`, or the parent's, such as `customer_id.signup` |
| `text` | `pattern` | See below |
| `parent` | `type`, `min` (0), `max`, `listed_as` | The id of a parent. Each has `min` to `max` of these records |
| `reference` | `type`, `listed_as` | The id of a record of that type |

`listed_as` names the parent's list of these children, and is the child type's name by default.

**A `reference` is spread thinly.** No record is named more often than twice the average, rounded
up. Each size of family from 1 to that limit is about equally common, and the other records have
none. So with 500,000 `tickets` that refer to a million customers, half of the customers have one,
and none has two. With 1,001 that refer to 1,000, about half have none, and none has over three.

For larger families, use a `parent` field in place of the `count` and the `reference`. Its `min` and
`max` set each family's size, and so the number of records: with a `max` of 9, a million customers
have 4.5 million. If the `count` has to stay, refer to a type that has fewer records.

In a pattern, `{city}` is a word from a list, `{digit*6}` is six of them, `{@first_name}` repeats a
text field of the same record, `{city|lower}` has A to Z in lower case, and `{{` is a brace. The
lists are digit, hex, letter, first_name, last_name, city, country, street, company, adjective,
product and color.

`"unique": true` suits a number, a text, a date with `from`, or a choice with equal weights. If it
has fewer possible values than its type has records, the definition gets 400 `too_few_values`. What
a pattern repeats from another field doesn't add to its possible values.

## Routes

| Route | Who | What |
|-|-|-|
| `GET /healthz` | anyone | Returns 200 while the server is up |
| `POST /join`, `/login` | anyone | Takes `name` and `password`, and returns a `token` |
| `POST /logout`, `DELETE /me` | a member | Ends the session, or deletes the account and all that it stored |
| `POST /datasets`, `GET /datasets` | a member | Creates a data set from a definition, or lists your own |
| `GET /datasets/ID` | anyone | Its definition |
| `DELETE /datasets/ID` | its designer | Deletes it |
| `POST /overlays`, `GET /overlays` | a member | Creates an overlay from `dataset` and a `name` of 1 to 200 bytes, or lists your own |
| `POST /overlays/ID/reset`, `DELETE /overlays/ID` | its owner | Undoes all of its changes, or deletes it |
| `GET BASE/records/TYPE` | | A page, as `items` and `total`. Takes `offset`, `limit` and a query |
| `GET BASE/records/TYPE/ID` | | One record |
| `GET BASE/records/TYPE/ID/LIST` | | A page of its children, which takes the same |
| `POST /overlays/ID/records/TYPE` | its owner | Adds a record, given every field |
| `PATCH /overlays/ID/records/TYPE/ID` | its owner | Sets some fields |
| `DELETE /overlays/ID/records/TYPE/ID` | its owner | Deletes a record. If others name it, this needs `?cascade=true`, which deletes them too |
| `POST /overlays/ID/records/TYPE/ID/reset` | its owner | Puts an edited or deleted record back as it's generated, and returns it |

`BASE` is `/datasets/ID`, which anyone may read, or `/overlays/ID`, which only its owner may. A
member sends their token as `Authorization: Bearer TOKEN`. A page starts at `offset`, which is 0 by
default. It has up to `limit` records, which is 50 by default and may be 1 to 200. A write may have
an `Idempotency-Key`. An error has an `error` code, a `message`, and the `field` if one is at fault.

`DELETE /me` needs no password for ten minutes after you sign up or log in, and doesn't check one
that's sent in that time. After that, its body has to give your `password`, or it gets 403. It
ignores whatever else is in a body that has a password.

Pages on any site may call the routes under `/datasets` and `/overlays`, and send their token to all
of them. A data set reads the same with a good token, a wrong one or none. A page may send a header
of its own, such as `X-Requested-With`, only to read a data set. An overlay doesn't allow one, nor
does any other route that needs a token, so a browser won't send such a call.

A member has two quotas, on how many records they've changed and on the text in those. A record that
you add and then delete, directly or by a cascade, counts toward neither. Its id isn't given to
another record until the whole overlay is reset.

A reset or a delete refuses what it has no use for, and then changes nothing. A body gets 400 unless
it's empty or `{}`, or gives `DELETE /me` a `password`. A query name gets 400, with that name as its
`field`, unless it begins with `_` or is `cascade` on a record's delete.

Resetting a record affects no other, and frees its share of the quotas. So after a cascade, reset
the parent first and then each child that you want. If the generated record would clash with your
other changes, it gets the 409 that an edit would: `no_such_parent`, `too_many_children`,
`not_unique`, `date_too_early` or `date_too_late`. A record that you added gets 409 `not_generated`.

## Queries

Any list can be filtered and sorted. `total` then counts the matches, and `offset` and `limit` page
through them. In an overlay, a query goes by the records as they are now.

    curl "$API/datasets/$SHOP/records/customers?plan=team&email.has=lopez&sort=last_name,-signup"

| Write | For |
|-|-|
| `FIELD=value` or `FIELD.is=value` | Exactly that value, or any of several if it's repeated. A field named `offset`, `limit` or `sort` needs the `.is` |
| `FIELD.min=value`, `FIELD.max=value` | A number or a date within those bounds, inclusive |
| `FIELD.has=text` | A text or a choice that contains the text, ignoring the case of A to Z |
| `sort=a,-b` | An order by one to three fields, where `-` means descending |

A record has to pass every filter. Values are written as in a record, without quotes, and
URL-encoded. `id` and parent and reference fields are numbers, and numbers compare by exact value.
Texts and choices sort by code points, false comes before true, and ties keep the list's usual
order. A mistake gets 400 with the query name as its `field`, but an unknown name that begins with
`_` is ignored.

A list that was generated with over 5,000,000 records needs an `is` filter, on `id` or on a unique,
parent or reference field, that by itself leaves at most that many. Otherwise it gets 422
`list_too_large`. On a parent's list of that size, a filter on another parent or reference field is
counted over the whole type. So `shops/1/sales?clerk=2` gets 422 if the shop and the clerk each have
over 5,000,000 sales, however few they share.

An `is` filter on one of those fields goes straight to its records, and any other query works
through the whole list. Sorting the shop's 4.5 million orders by date takes about 3 s, with or
without bounds on that date. A query that isn't done in 30 s gets 504, and one may get 429 or 503
while many long ones are under way.

**A long chain of dates can run out of time.** A date that follows a parent's is worked out through
each parent in its chain, at about 0.7 s for each parent and each million records. So a query on it
gets 504 once the records times those parents come to about 40 million, or sooner on a slow or busy
machine. With 5,000,000 records, a chain of 7 parents took 23 s, and one of 10 got 504. The times
add up if a query uses several such dates. To stay within that, shorten the chain, or narrow the
list by an `is` filter on a parent or a reference.

## What's proved, and what's only tested

These are the main promises, and how each is checked.

- **Your records fit their definition, whatever you change.** It's proved that a unique field never
  repeats, that numbers and dates are in range, that a date comes after the one that it follows, and
  that a parent lists exactly the children that name it. That a text follows its pattern is only
  tested.
- **The same definition gives the same records, in any order.** The compiler checks that making
  them, or answering a query, uses no clock, random source or other state. That later releases agree
  is only tested.
- **Your overlay is your own.** It's proved that no route changes another member's data sets or
  overlays, and that the step which reads an overlay sees its changes and no others. That no whole
  reply gives anything away to an outsider is only tested.
- **A reset puts back exactly what was generated, and spares your other changes.** That's proved of
  the steps that do it. That a saved change survives a crash is only tested.
- **A query finds exactly the records that match.** That's proved, and so is its `total`. Reading
  the query from its URL, and the order of its pages, are only tested.

The proofs are about calls that return, and take the store's library on trust. Most of them cover
one step of a request, such as checking an edit or saving it. That each route takes the right steps,
for the record or page that you asked for, is only tested, and so is writing the answer as JSON.

### More that's proved

**Definitions.** Each field is generated from the range, options, weights, parent type and `after`
date that its definition gives, though this trusts the code that reads a decimal or a date. A parent
is generated with `min` to `max` children, and an option of weight 0 never comes up in a field that
isn't unique. A unique field passes the check for `too_few_values` exactly when it has a possible
value for each record.

**Records.** Each `parent` or `reference` names a record that exists, and no parent has over `max`
children. A date that follows another is within `to` and `within_days`. A plain list has each of its
records once, and a page is the part that was asked for. Every write is proved to keep an overlay's
records valid, as src/validity.stet defines that. Nothing checks them again as they're loaded, so
this relies on later releases generating the same records.

**Writes.** No route can edit a data set. A write touches one overlay at most, unless it leaves you
with none, and an overlay that's deleted leaves no changes behind. A change is only dropped along
with all of its overlay's, by a reset of its record, or by deleting a record that was added. No id
is used twice until its overlay is reset. A delete takes a record and its descendants and nothing
else, and those that were added leave no change to count toward a quota. The quotas are checked on
every write.

**Reads.** The step that finds an overlay gives the same 404 for someone else's as for one that
doesn't exist. A query's page has only records that match, and as many as were asked for and are
left. The step that picks a page agrees with a full sort.

### More that's only tested

**Against a plain model.** A model that stores every record checks that good definitions, changes
and queries are accepted, and that bad ones get the right status. It checks that an edit sets just
the fields that it gives, and that a query shows each match once, in the right order. It runs on two
fixed definitions and many random ones, and on one through the server, with crashes and power cuts.

**Generated values.** Tests check that weights are followed, that a tester's boolean or choice is
one of its options, and that a `reference` is spread as this page says. They check that a choice is
refused if it lists an option twice, or is unique with unequal weights, which the promise about
unique fields relies on. Samples of both examples are pinned, so that a release can't change them.

**On a simulated server.** Tests cover requests that race, disk faults, repeated writes, stray
input, calls from other sites and deleting an account. They check that a definition is stored as it
was sent, that a reset frees its share of the quotas, and that adding and deleting records takes no
room. No browser is run, and what an outsider could learn from timing isn't tested.

**On the built server.** test/run.stet reads a million emails, sorts the longest lists, and checks
that the largest pages, edits and resets finish within a request's limits. It checks that bounding a
date and sorting by it takes about as long as the sort alone. The times on this page were measured
by hand.

### Running the checks

    stet prove --thorough
    stet test --thorough --scripts

Those leave out two slow scripts. slow/out_of_time.stet checks that a query which runs out of time
gets an error while others are served, and slow/date_chain.stet times 4.5 million dates that follow
four parents. After `stet build`, run either one like this:

    DATA=$(mktemp -d) PROGRAM=$PWD/tmp/main PORT=8081 URL=http://127.0.0.1:8081 stet run slow/out_of_time.stet
