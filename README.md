# Fragments That Fit Together

A register of river finds, as an HTTP service on Postgres. Licensed searchers record fragments and propose fits between their broken edges. When a finds officer confirms a fit, the fragments become one object with a narrower date, and when the fit is withdrawn they come apart again. To help find a fit, edges can be measured, and the register lists each one's possible partners. NOTES.md has the finer rules and the known limits.

## Running it

It needs Postgres 14 or later, with DATABASE_URL naming a database. It makes its own tables, and several copies can share them.

    stet release
    export ADMIN_TOKEN=$(openssl rand -hex 16)    # signs in the first finds officer
    out/main &                                    # listens on 127.0.0.1:8080, or on HOST and PORT

Ann and Bo each find a piece of the same jug:

    api() { curl -s -w '\n' -H "Authorization: Bearer $1" -X "$2" "127.0.0.1:8080$3" ${4:+--json} ${4:+"$4"}; }

    api $ADMIN_TOKEN POST /accounts '{"name": "Ann", "role": "searcher"}'
    api $ADMIN_TOKEN POST /accounts '{"name": "Bo", "role": "searcher"}'
    api $ADMIN_TOKEN PUT /accounts/2/licence '{"number": "PLA-104", "expires_on": "2035-12-31"}'
    api $ADMIN_TOKEN PUT /accounts/3/licence '{"number": "PLA-771", "expires_on": "2035-12-31"}'
    ANN=$(api $ADMIN_TOKEN POST /accounts/2/token | cut -d'"' -f4)
    BO=$(api $ADMIN_TOKEN POST /accounts/3/token | cut -d'"' -f4)

    api $ANN POST /fragments '{"description": "Bearded face", "edge_count": 3,
      "attribution": {"materials": ["stoneware"], "earliest_year": 1550, "latest_year": 1700},
      "find_spot": {"place": "Queenhithe, TQ 3225 8075"}}'
    api $BO POST /fragments '{"description": "Half a medallion", "edge_count": 4,
      "attribution": {"materials": ["stoneware", "earthenware"], "earliest_year": 1620, "latest_year": 1750},
      "find_spot": {"place": "Bankside", "is_public": true}}'
    api $ANN PUT /fragments/1/edges/2 '{"length_mm": 40, "thickness_mm": 6}'
    api $BO PUT /fragments/2/edges/4 '{"length_mm": 42, "thickness_mm": 7}'
    api $BO GET /fragments/2/edges/4/candidates    # Ann's edge 2 first, then her unmeasured ones
    api $ANN GET '/fragments?place=bankside'       # Bo's piece, since its find spot is public
    api $BO POST /fits '{"first": {"fragment_id": 1, "edge": 2}, "second": {"fragment_id": 2, "edge": 4}}'
    api $ADMIN_TOKEN POST /fits/1/confirm

    api $BO GET '/objects?shared=true'        # one object, of stoneware, from 1620 to 1700
    api $BO GET '/fragments?object_id=1'      # both pieces, without Ann's find spot
    api $ADMIN_TOKEN POST /fits/1/withdraw    # two objects again

## Routes

| Route | Who | What it does |
|-|-|-|
| `POST /accounts` | An officer | Adds a `searcher` or an `officer` |
| `POST /accounts/:id/token` | An officer | Issues a token, which ends the last one. Account 1's is ADMIN_TOKEN, so it gets 409 |
| `GET /token_issues` | An officer | Lists every token issued, replaced or not, oldest first, with its `id`, `account_id`, `issued_by` and `issued_at` |
| `PUT /accounts/:id/licence` | An officer | Records or renews a licence. A past date revokes it |
| `GET /me`, `/accounts`, `/accounts/:id` | Any account | Shows names and roles |
| `POST /fragments` | A licensed searcher | Records a fragment, whose edges are numbered from 1 to `edge_count` |
| `GET /fragments`, `/fragments/:id` | Any account | Filters by `object_id`, `holder_id`, `material`, `year` and `place` |
| `PATCH /fragments/:id` | Its holder or an officer | Corrects its `description` or `attribution`. Only an officer changes the attribution while its object is shared, or once an officer has changed it. The holder then gets 403 `not_an_officer` |
| `PUT /fragments/:id/find_spot` | Its holder | Corrects, publishes or hides its find spot |
| `GET /fragments/:id/edges` | Any account | Lists its edges, each with any measurement and confirmed `partner` |
| `PUT`, `DELETE /fragments/:id/edges/:edge` | Its holder or an officer | Records or removes an edge's `length_mm` and `thickness_mm` |
| `GET /fragments/:id/edges/:edge/candidates` | Any account | Lists its possible partners, likeliest first. Filters by `within_mm` and `place`. An edge that has a partner gets 409 `edge_taken` |
| `POST /fits` | A licensed holder of either fragment | Proposes a fit |
| `GET /fits`, `/fits/:id` | Any account | Filters by `status` and `fragment_id` |
| `POST /fits/:id/confirm`, `/fits/:id/reject` | An officer | Decides a proposal |
| `POST /fits/:id/withdraw` | An officer, or its proposer until it's confirmed | Withdraws a fit |
| `GET /objects`, `/objects/:id` | Any account | `shared=true` lists those held by several people. Also filters by `holder_id` |
| `GET /healthz` | Anyone | Says whether the server is ready |

A list has up to 100 `items`, or `limit`. Pass its `next` as `after` for the following page. src/attribution.stet lists the materials.

A candidate is an edge with which a fit could be proposed now, unless that fit has been rejected, or withdrawn after being confirmed. If both are measured, `difference_mm` is the gap between their lengths plus the gap between their thicknesses, and it's at most `within_mm`, which can be 0 to 4,000, and is 5 if it's left out or empty. `joined_attribution` is what the resulting object would have.

`place` keeps the fragments, or the candidates, whose own find spot has that text anywhere in it. A to Z match in either case, and every other character only matches itself. It only looks in the spots that the caller may see, so **a searcher never finds someone else's fragment by a private spot.**

A refused fit gets 409, with one of these as its `code`: `same_fragment`, `no_such_edge`, `edge_taken`, `no_common_material`, `no_common_date`, `already_proposed`, `wrong_status` or `over_quota`.

### Shutting someone out

An officer sees each token that they issue, so they may have more than their own.

1. Replace their token, with `POST /accounts/:id/token`. If they knew ADMIN_TOKEN, change that and restart every copy, and treat account 1 as theirs too.
2. Read `GET /token_issues`, and replace the token of each `account_id` whose `issued_by` is their account.
3. They could have used those tokens to issue more. So do the same for each token that was issued by one of those accounts while they could use it, and so on. Follow a token even if it has since been replaced.
4. Read the list again, since they may have issued more meanwhile, even for an account that you've already done. Repeat until it shows no more, and then give the new tokens to their owners.

**Tokens that were issued before the list was added aren't in it.** If they were an officer before then, also replace every token that isn't listed, and follow what those accounts have issued.

### Sending many requests at once

Each copy of the server runs four of an account's requests at a time, and the others wait their turn. A request gets 429 `too_many_at_once` if it has waited 10 s, or if 100 of that account's are already running or waiting. Nothing of it is saved, so it can be sent again. Someone who sends one request at a time never gets that. One account can hold four of a copy's 16 database connections, so don't lower SQL_POOL.

## What's proved, and what isn't

The proofs cover the code that decides. They can't see inside SQL, and say nothing of timing or crashes. So for every rule below, it's only tested that callers are signed in as the right person, that the right rows are loaded, and that what was decided is what's saved.

**Proved of fits and objects:**
- An accepted fit never gives an edge a second partner.
- A fit is judged sound exactly when it's between free edges of two fragments, and all the fragments of the resulting object have a material and a year in common.
- When a fit or a correction is refused for having nothing in common, the refusal names the material if none is shared, and otherwise the date.
- An object that's made by a join, a split or a correction has exactly the materials and years that all its fragments allow, and exactly their holders.
- After a split, two fragments are together exactly when the remaining fits connect them, and none is lost or in two objects.
- Confirming or withdrawing a fit only joins or splits objects if the caller is a finds officer.
- The only decision that a searcher is allowed is to withdraw a waiting proposal of their own. No route decides a fit without first checking its caller.

It isn't proved that each route applies the first five rules. That a proposal is judged and saved as waiting is only tested. That a confirmation joins, a withdrawal splits and a correction does neither is tested, and checked by the database.

**Proved of corrections:**
- A searcher's correction of a fragment's materials or years is only accepted if they hold all of its object, and it isn't marked as changed by an officer.
- No route corrects, joins or splits fragments without first calling the function that locks objects.

It's only tested that a refused correction saves nothing, that an officer's change leaves that mark, that reordering the materials counts as a change, that those who may correct are let in, and that the right objects are locked.

**Proved of find spots:**
- When a fragment is recorded, corrected, shown or listed, the reply only has its private find spot if the caller is its holder or a finds officer. Holding another piece of its object isn't enough.
- To anyone else, the fragment looks the same whatever its private spot says. No request is refused because of a spot that was loaded to be shown.
- Without `place`, listing candidates reads no find spot.

These go by whether the database says that a spot is private. It's only tested that a spot is saved as private unless its holder publishes it, and that those who may see it are shown it. **That a search by place gives no private spot away is also only tested,** as is that no list is filtered or sorted by one.

**Proved of measurements and candidates:**
- No route changes a measurement without first checking that its caller is a finds officer or the fragment's holder. It's only tested that the edge that's changed is the one that was checked, and that those who may measure are let in.
- A candidate's `joined_attribution` has exactly the materials and years that both objects allow.

Which edges are candidates, their order, and which items a search by place keeps are only tested.

**Checked by the compiler:**
- Only the two routes for measurements may change one, so a join or a split can't.
- The code for fits and objects may not read find spots.
- Apart from saving a holder's own, find spots are only read to show a fragment, or to search fragments or candidates by place.
- No route may use the server library's own signed-in callers, which would miss a token that's replaced while a request is arriving.

**Checked by the database at each commit,** whichever route wrote:
- An edge has at most one confirmed partner.
- An object has exactly the materials and years that all its fragments allow, which is at least one of each. It has exactly their holders and their count, and the number of the first.
- Two fragments are in one object exactly when confirmed fits connect them. An object that was saved before this rule was added is only checked when it next changes.
- A fragment's holder never changes, and a fit is never deleted.
- The mark of an officer's change to an attribution is never cleared.
- A measurement has a length and a thickness, each from 1 to 2,000.
- The first officer has no token besides ADMIN_TOKEN.
- Each new token has a record of its issue, which is never changed or deleted. That doesn't stop the database's owner from emptying the table or dropping the rule.

**Only tested:**
- That no route gives a private find spot away. Every route is tried by the holder of another piece, who has to get the same replies wherever the private one was found, even to searches by place. That's done after a join and after a split, for a spot that was always private and for one that was published and then hidden.
- The query that lists shared objects, and the server as a whole. It's compared with a plain model over random proposals, confirmations, rejections, withdrawals, corrections and measurements, by three holders and an officer.
- That an edge's candidates are exactly those that the rules allow, in order and across pages. They're compared with the same model, as are the lists of edges. Offered fits are proposed to see that they're accepted, and each offer has to be made both ways.
- That a search by place keeps exactly the items whose spot the caller may see and has the text, unchanged and in order. Each holder and the officer make random searches as spots are corrected, published and hidden, and the model says which items of the whole list should be left.
- That a page of candidates, or of a search by place, comes within a second among 50,000 fragments of four edges. It took up to 0.6 s on four cores, for one caller at a time, with places of 500 ASCII characters. test/large_register.py checks that, and needs psql. NOTES.md says where it's slower.
- That one account can't keep the others waiting. Every route is sent 20 times at once while the database is stalled. slow/busy_searcher.py, which the gate doesn't run, does it with up to 8,000 real searches among 20 million edges.
- That a holder who keeps correcting a piece doesn't hold up its fit. test/busy_holder.py times each step, on two real copies of the server.
- That a token's record names the officer who asked for it, and that only officers read those records. An officer who keeps issuing tokens can't delay their own replacement, or finish issuing one after it.
- That a replaced token is refused, even in a request that was still arriving.
- Licences and what a searcher can still do without one, the other permissions, quotas and filters.
- Requests that race, crashes during a join, a split or a correction, and an object of 1,024 fragments on two real copies of the server.
