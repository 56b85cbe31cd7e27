# Endless sample data endpoints

An HTTP service that serves millions of consistent, related fake records from a definition and a
seed, and stores only the changes that its callers make.

## Running it

    stet build
    tmp/main        # serves at http://127.0.0.1:8080, and keeps its data in data/

`HOST`, `PORT` and `DATA` change those, and `HOSTS` lists the names that it answers to. In another
shell, sign up and create the example shop, which has a million customers and 4.5 million orders:

    field() { python3 -c "import json, sys; print(json.load(sys.stdin)['$1'])"; }
    API=http://127.0.0.1:8080
    AUTH="Authorization: Bearer $(curl -s $API/join --json '{"name": "ann", "password": "a long password"}' | field token)"
    SHOP=$(curl -s $API/datasets -H "$AUTH" --json @examples/shop.json | field id)

    curl "$API/datasets/$SHOP/records/customers?offset=999998"
    curl $API/datasets/$SHOP/records/customers/7/orders

Then change it in an overlay that only you can see:

    MINE=$API/overlays/$(curl -s $API/overlays -H "$AUTH" --json '{"dataset": "'$SHOP'", "name": "checkout"}' | field id)
    curl -X PATCH $MINE/records/customers/7 -H "$AUTH" --json '{"plan": "team"}'
    curl $MINE/records/products -H "$AUTH" --json '{"title": "Kite", "sku": "KITE-1", "price": 19.99}'
    curl -X DELETE "$MINE/records/customers/8?cascade=true" -H "$AUTH"
    curl -X POST $MINE/reset -H "$AUTH"

## Definitions

A definition is a `seed` and a list of `types`, as in [examples/shop.json](examples/shop.json). A
type has a `name`, `fields`, and either a `count` or one `parent` field. Its records get an `id`,
from 1 up. A field has a `name` and a `kind`, and can only refer to types and fields above it.

| Kind | Settings | Value |
|-|-|-|
| `number` | `min`, `max`, `places` (0) | A number in that range |
| `boolean` | `percent_true` (50) | true or false |
| `choice` | `options`, each a `value` and a `weight` (1) | One of those texts |
| `date` | `from`, `to` | A day in that range |
| `date` | `after`, `to`, optionally `within_days` | A day after another field's, such as `placed`, or the parent's, such as `customer_id.signup` |
| `text` | `pattern` | See below |
| `parent` | `type`, `min` (0), `max`, `listed_as` | The id of a parent. Each has `min` to `max` of these records |
| `reference` | `type`, `listed_as` | The id of a record of that type |

`listed_as` names the parent's list of these children, and is the child type's name by default.

In a pattern, `{city}` is a word from a list, `{digit*6}` is six of them, `{@first_name}` repeats a
text field of the same record, `{city|lower}` is in lower case, and `{{` is a brace. The lists are
digit, hex, letter, first_name, last_name, city, country, street, company, adjective, product and
color.

`"unique": true` suits a number, a text, a date with `from`, or a choice with equal weights. If it
has fewer possible values than its type has records, the definition gets 400 `too_few_values`. What
a pattern repeats from another field doesn't add to its possible values.

## Routes

| Route | Who | What |
|-|-|-|
| `POST /join`, `/login` | anyone | Takes `name` and `password`, and returns a `token` |
| `POST /logout`, `DELETE /me` | a member | Ends the session, or deletes the account and all that it stored |
| `POST /datasets`, `GET /datasets` | a member | Creates a data set from a definition, or lists your own |
| `GET /datasets/ID` | anyone | Its definition |
| `DELETE /datasets/ID` | its designer | |
| `POST /overlays`, `GET /overlays` | a member | Creates an overlay from `dataset` and `name`, or lists your own |
| `POST /overlays/ID/reset`, `DELETE /overlays/ID` | its owner | Undoes all of its changes, or deletes it |
| `GET BASE/records/TYPE` | | A page, as `items` and `total`. Takes `offset`, and `limit` up to 200 |
| `GET BASE/records/TYPE/ID` | | One record |
| `GET BASE/records/TYPE/ID/LIST` | | A page of its children |
| `POST /overlays/ID/records/TYPE` | its owner | Adds a record, given every field |
| `PATCH /overlays/ID/records/TYPE/ID` | its owner | Sets some fields |
| `DELETE /overlays/ID/records/TYPE/ID` | its owner | Deletes a record. If others name it, this needs `?cascade=true`, which deletes them too |

`BASE` is `/datasets/ID`, which anyone may read, or `/overlays/ID`, which only its owner may. Pages
on any site may call the routes under those two. A write may have an `Idempotency-Key`. An error has
an `error` code, a `message`, and the `field` if one is at fault.

## What's proved, and what isn't

Proved, for calls that return:
- The generator for a unique field never gives two records the same value, and setting it up fails
  exactly when it has fewer values than there are records. Looking up a value that it gave finds
  the record that has it.
- In a generated relation, a child names a parent exactly when that parent lists the child, and it's
  listed once. A `parent` field gives each parent from `min` to `max` children.
- A number is drawn from within its range. A date that follows another is drawn from the days after
  that one, up to `to` and `within_days`.
- No route changes another member's data sets, overlays or changed records, or edits a data set.
  This takes the store's library on trust.

The compiler checks that compiling a definition and generating a record use no clock, random source,
file or other state, so the order of requests can't matter.

Checked on every write: the quotas, and that each change belongs to an overlay.

Only tested:
- That a definition is wired to those generators as it says, such as which date another follows, and
  that values reach the JSON intact. One test reads a million emails from the built server.
- The rules in an overlay: unique values, relations, dates, paging and cascades. They're compared
  with a plain model that stores every record, and tried with requests that race.
- That nobody else can read an overlay. Rows can only be opened through src/access.stet, where it's
  proved that a viewer reads as the caller, but its lookup of shared definitions is only tested.
- That weights are followed, that changes survive crashes and disk faults, and that the example's
  records stay the same from one release to the next.
