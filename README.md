# Fragments That Fit Together

Searchers on the Thames foreshore sometimes find pieces of the same pot, years apart. This register lets them record what they find, look for the pieces that match, and have a finds officer confirm that they belong together. It's an HTTP service that keeps its data in Postgres.

- A **fragment** is one broken piece. Its broken edges are numbered, and each can be measured.
- Its **holder** is the licensed searcher who recorded it.
- Its **find spot** says where it was found, in free text. That's private unless the holder publishes it.
- Its **attribution** lists the materials that it could be made of, and the range of years in which it could have been made.
- A **fit** says that an edge of one fragment meets an edge of another. A searcher proposes it, and a finds officer confirms or rejects it. The two edges of a confirmed fit are each other's **partners**.
- An **object** is a group of fragments that confirmed fits connect, or a lone fragment. Its attribution is what all its fragments allow, so a join can narrow its date. It's **shared** if several people hold its fragments, and it can come apart again when a fit is withdrawn.

NOTES.md has the finer rules and the known limits.

## Running it

You need Stet, curl, openssl and an installed Postgres 14 or later. Run this in bash, from the project's folder. It builds the server, starts it, and waits until it's ready. The script with-database starts Postgres, and sets DATABASE_URL for the server to a database there.

    stet build
    export ADMIN_TOKEN=$(openssl rand -hex 16)    # signs in account 1, the first officer
    export DATA=$(mktemp -d)                      # a new folder, so the database starts empty
    unset DATABASE_URL
    kit/bin/with-database tmp/main > "$DATA/server.log" 2>&1 &
    curl -fs --retry 60 --retry-delay 1 --retry-connrefused -o /dev/null 127.0.0.1:8080/healthz

The first officer gives Ann and Bo each an account, a licence and a token.

    api() { curl -s -w '\n' -H "Authorization: Bearer $1" -X "$2" "127.0.0.1:8080$3" ${4:+--json} ${4:+"$4"}; }

    api $ADMIN_TOKEN POST /accounts '{"name": "Ann", "role": "searcher"}'
    api $ADMIN_TOKEN POST /accounts '{"name": "Bo", "role": "searcher"}'
    api $ADMIN_TOKEN PUT /accounts/2/licence '{"number": "PLA-104", "expires_on": "2035-12-31"}'
    api $ADMIN_TOKEN PUT /accounts/3/licence '{"number": "PLA-771", "expires_on": "2035-12-31"}'
    ANN=$(api $ADMIN_TOKEN POST /accounts/2/token | cut -d'"' -f4)
    BO=$(api $ADMIN_TOKEN POST /accounts/3/token | cut -d'"' -f4)

They each record a piece of the same jug, and measure one of its edges. Bo looks for a match and proposes the fit, which the officer confirms and later withdraws.

    api $ANN POST /fragments '{"description": "Bearded face", "edge_count": 3,
      "attribution": {"materials": ["stoneware"], "earliest_year": 1550, "latest_year": 1700},
      "find_spot": {"place": "Queenhithe, TQ 3225 8075"}}'
    api $BO POST /fragments '{"description": "Half a medallion", "edge_count": 4,
      "attribution": {"materials": ["stoneware", "earthenware"], "earliest_year": 1620, "latest_year": 1750},
      "find_spot": {"place": "Bankside", "is_public": true}}'
    api $ANN PUT /fragments/1/edges/2 '{"length_mm": 40, "thickness_mm": 6}'
    api $BO PUT /fragments/2/edges/4 '{"length_mm": 42, "thickness_mm": 7}'
    api $BO GET /fragments/2/edges/4/candidates    # Ann's edge 2 first, then her unmeasured ones
    api $ANN GET '/fragments?place=bankside'       # Bo's piece, since its find spot is public
    api $BO POST /fits '{"first": {"fragment_id": 1, "edge": 2}, "second": {"fragment_id": 2, "edge": 4}}'
    api $ADMIN_TOKEN POST /fits/1/confirm

    api $BO GET '/objects?shared=true'        # one object, of stoneware, from 1620 to 1700
    api $BO GET '/fragments?object_id=1'      # both pieces, without Ann's find spot
    api $ADMIN_TOKEN POST /fits/1/withdraw    # two objects again
    kill $!                                   # stops the server and its database

For real use, build it with `stet release`, and run `out/main` with ADMIN_TOKEN and a database of your own, as in `DATABASE_URL=postgres://finds:secret@localhost/finds`. It makes its own tables, and several copies can share them. It listens on 127.0.0.1:8080 unless you set HOST and PORT. ADMIN_TOKEN needs at least 16 bytes, and to replace it you change the setting and restart every copy.

## Routes

| Route | Who | What it does |
|-|-|-|
| `POST /accounts` | An officer | Adds a `searcher` or an `officer` |
| `POST /accounts/:id/token` | An officer | Issues a token, which ends the last one. The first officer's is ADMIN_TOKEN, so account 1 gets 409 |
| `GET /token_issues` | An officer | Lists every token issued, replaced or not, oldest first, with its `id`, `account_id`, `issued_by` and `issued_at` |
| `PUT /accounts/:id/licence` | An officer | Records or renews a licence. A past date revokes it |
| `GET /me`, `/accounts`, `/accounts/:id` | Any account | Shows names and roles |
| `POST /fragments` | A licensed searcher | Records a fragment, whose edges are numbered from 1 to `edge_count` |
| `GET /fragments`, `/fragments/:id` | Any account | Filters by `object_id`, `holder_id`, `material`, `year` and `place` |
| `PATCH /fragments/:id` | Its holder or an officer | Corrects its `description` or `attribution`. Only an officer changes the attribution while its object is shared, or once an officer has changed it. The holder then gets 403 `not_an_officer` |
| `PUT /fragments/:id/find_spot` | Its holder | Corrects, publishes or hides its find spot |
| `GET /fragments/:id/edges` | Any account | Lists its edges, each with any measurement and confirmed `partner` |
| `PUT`, `DELETE /fragments/:id/edges/:edge` | Its holder or an officer | Records or removes an edge's `length_mm` and `thickness_mm` |
| `GET /fragments/:id/edges/:edge/candidates` | Any account | Lists its possible partners, likeliest first. Filters by `within_mm` and `place`. An edge that has a partner gets 409 `edge_taken` |
| `POST /fits` | A licensed holder of either fragment | Proposes a fit |
| `GET /fits`, `/fits/:id` | Any account | Filters by `status` and `fragment_id` |
| `POST /fits/:id/confirm`, `/fits/:id/reject` | An officer | Decides a proposal |
| `POST /fits/:id/withdraw` | An officer, or its proposer until it's confirmed | Withdraws a fit |
| `GET /objects`, `/objects/:id` | Any account | `shared=true` lists those held by several people. Also filters by `holder_id` |
| `GET /healthz` | Anyone | Says whether the server is ready |

A page of a list has up to 100 `items`, or up to a `limit` of 1 to 100. Pass its `next` as `after` to get the following page. The materials are listed in src/attribution.stet.

A candidate is an edge with which a fit could be proposed now, unless that fit has been rejected, or withdrawn after being confirmed. If both edges are measured, `difference_mm` is the gap between their lengths plus the gap between their thicknesses. It's at most `within_mm`, which can be 0 to 4,000, and is 5 if it's left out. `joined_attribution` is what the resulting object would have.

`place` keeps the fragments, or the candidates, whose own find spot has that text anywhere in it. A to Z match in either case, and every other character only matches itself. It only looks in the spots that the caller may see, so **a searcher never finds someone else's fragment by a private spot.**

A refused fit gets 409, with one of these as its `code`: `same_fragment`, `no_such_edge`, `edge_taken`, `no_common_material`, `no_common_date`, `already_proposed`, `wrong_status` or `over_quota`. A correction is refused in the same way if it would leave its object with no common material or date.

### Repeating a write safely

If a write gets no reply, or a 500, 503 or 504, it may or may not have been saved. So give each write a new random key, in a header such as `idempotency-key: 6f1c9e0b7d25a843`, and send the same key, path and body when you try again.

- If the write was saved, the repeat gets the first reply, and nothing is done twice. If it wasn't saved, or was refused, it's tried afresh.
- A key belongs to your account, and lasts for a day. A different write under the same key gets 409 `key_reused`.
- `POST /accounts/:id/token` ignores the key, since tokens aren't stored. Each repeat issues a new token, and only the last one works.

### Shutting someone out

An officer sees each token that they issue, so they may have more than their own.

1. Replace their token, with `POST /accounts/:id/token`. If they knew ADMIN_TOKEN, change that and restart every copy, and treat account 1 as theirs too.
2. Read `GET /token_issues`, and replace the token of each `account_id` whose `issued_by` is their account.
3. They could have used those tokens to issue more. So do the same for each token that was issued by one of those accounts while they could use it, and so on. Follow a token even if it has since been replaced.
4. Read the list again, since they may have issued more meanwhile, even for an account that you've already done. Repeat until it shows no more, and then give the new tokens to their owners.

**Tokens that were issued before the list was added aren't in it.** If they were an officer before then, also replace every token that isn't listed, and follow what those accounts have issued.

### Sending many requests at once

Each copy of the server runs four of an account's requests at a time, and the others wait their turn. A request gets 429 `too_many_at_once` if it has waited 10 s, or if 100 of that account's are already running or waiting. Nothing of it is saved, so it can be sent again. Someone who sends one request at a time never gets that. One account can hold four of a copy's 16 database connections, so don't lower SQL_POOL.

## What's proved, and what's only tested

`stet prove --thorough` checks the proofs, and `stet test --thorough --scripts` runs the tests. The proofs cover the code that decides, but they can't see inside SQL, and say nothing of timing or crashes. So **it's only tested that callers are signed in as the right person, that the right rows are loaded, that what was decided is saved, and that those who may do something are let in.** Where the database checks a rule, it does so at each commit, whichever route wrote. The rules are numbered as in NOTES.md.

1. **An edge has at most one partner.** The database checks this. It's proved that a fit is judged sound exactly when it's between free edges of two fragments, and the resulting object has a material and a year. That each route has its fit judged is only tested.
2. **An object shows just what all its fragments allow.** The database checks this, and the object's holders. Both are also proved of the object that a join, a split or a correction makes, as is that a refusal names the material if none is shared, and otherwise the date.
3. **Confirmed fits make the objects.** The database checks this, though an object that's older than that check is only checked when it next changes. It's proved that a split keeps together exactly the fragments that the remaining fits connect, and loses none.
4. **A holder never changes.** The database checks this.
5. **A private find spot stays private.** It's proved that a fragment is only shown with its private spot to its holder or an officer, and looks the same to others whatever that spot says. The compiler checks that spots are only read to show a fragment or to search by place. It's only tested that a spot is saved as private, and **that no search or list gives one away.**
6. **Only an officer confirms or undoes a fit.** It's proved that no route decides a fit without first judging its caller, and that a searcher is only allowed to withdraw a waiting proposal of their own. That a proposal is saved as waiting is only tested.
7. **The list of shared objects is exact.** This is only tested.
8. **A replaced token is refused.** This is only tested. The database checks that the first officer has no second token.
9. **An edge's candidates are exact.** Which edges are offered, and their order, are only tested. It's proved that `joined_attribution` has exactly what both objects allow.
10. **Only its holder or an officer measures an edge.** It's proved that no route changes a measurement without first checking its caller, and the compiler checks that a join or a split can't. That it changes the edge that was checked is only tested.
11. **A search by place only narrows a list.** This is only tested.
12. **Whatever that search finds has the text.** This is only tested.
13. **One account can't stall the others.** This is only tested, on every route.
14. **Only an officer changes a shared or an officer's attribution.** It's proved that a searcher's change of materials or years is only accepted if they hold the whole object, and the fragment isn't marked as changed by an officer. The database never lets that mark be cleared. It's only tested that an officer's change leaves the mark, that reordering the materials is a change, and that a refusal saves nothing.
15. **Every token is on record.** The database checks this for each new token, though its owner could drop the check or empty the table. That a record names the right officer is only tested.

It's also proved that no route corrects, joins or splits fragments without first calling the function that locks objects. That it locks the right ones is only tested, as are licences, quotas, filters, repeated writes, upgrades and speed.

The tests compare the server with a plain model over random histories, and try races and crashes. The scripts in test/, which need Python and psql, try the built server on two copies and among 50,000 fragments. You have to run slow/busy_searcher.py by hand, which tries rule 13 under real load.
