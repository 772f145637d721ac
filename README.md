# Fragments That Fit Together

A register of river finds, as an HTTP service on Postgres. Licensed searchers record fragments and propose fits between their broken edges. When a finds officer confirms a fit, the fragments become one object with a narrower date, and when the fit is withdrawn they come apart again. NOTES.md has the open questions and the finer rules.

## Running it

It needs Postgres 14 or later, with DATABASE_URL naming a database. It makes its own tables, and several copies can share them.

    stet release
    export ADMIN_TOKEN=$(openssl rand -hex 16)    # signs in the first finds officer
    out/main &                                    # listens on 127.0.0.1:8080, or on HOST and PORT

Ann and Bo each find a piece of the same jug:

    api() { curl -s -w '\n' -H "Authorization: Bearer $1" -X "$2" "127.0.0.1:8080$3" ${4:+--json} ${4:+"$4"}; }

    api $ADMIN_TOKEN POST /accounts '{"name": "Ann", "role": "searcher"}'
    api $ADMIN_TOKEN POST /accounts '{"name": "Bo", "role": "searcher"}'
    api $ADMIN_TOKEN PUT /accounts/2/licence '{"number": "PLA-104", "expires_on": "2035-12-31"}'
    api $ADMIN_TOKEN PUT /accounts/3/licence '{"number": "PLA-771", "expires_on": "2035-12-31"}'
    ANN=$(api $ADMIN_TOKEN POST /accounts/2/token | cut -d'"' -f4)
    BO=$(api $ADMIN_TOKEN POST /accounts/3/token | cut -d'"' -f4)

    api $ANN POST /fragments '{"description": "Bearded face", "edge_count": 3,
      "attribution": {"materials": ["stoneware"], "earliest_year": 1550, "latest_year": 1700},
      "find_spot": {"place": "Queenhithe, TQ 3225 8075"}}'
    api $BO POST /fragments '{"description": "Half a medallion", "edge_count": 4,
      "attribution": {"materials": ["stoneware", "earthenware"], "earliest_year": 1620, "latest_year": 1750},
      "find_spot": {"place": "Bankside", "is_public": true}}'
    api $BO POST /fits '{"first": {"fragment_id": 1, "edge": 2}, "second": {"fragment_id": 2, "edge": 4}}'
    api $ADMIN_TOKEN POST /fits/1/confirm

    api $BO GET '/objects?shared=true'        # one object, of stoneware, from 1620 to 1700
    api $BO GET '/fragments?object_id=1'      # both pieces, without Ann's find spot
    api $ADMIN_TOKEN POST /fits/1/withdraw    # two objects again

## Routes

| Route | Who | What it does |
|-|-|-|
| `POST /accounts` | An officer | Adds a `searcher` or an `officer` |
| `POST /accounts/:id/token` | An officer | Issues a token, which ends the last one |
| `PUT /accounts/:id/licence` | An officer | Records or renews a licence. A past date revokes it |
| `GET /me`, `/accounts`, `/accounts/:id` | Any account | Shows names and roles |
| `POST /fragments` | A licensed searcher | Records a fragment, whose edges are numbered from 1 to `edge_count` |
| `GET /fragments`, `/fragments/:id` | Any account | Filters by `object_id`, `holder_id`, `material` and `year` |
| `PATCH /fragments/:id` | Its holder or an officer | Corrects its `description` or `attribution` |
| `PUT /fragments/:id/find_spot` | Its holder | Corrects, publishes or hides its find spot |
| `POST /fits` | A licensed holder of either fragment | Proposes a fit |
| `GET /fits`, `/fits/:id` | Any account | Filters by `status` and `fragment_id` |
| `POST /fits/:id/confirm`, `/fits/:id/reject` | An officer | Decides a proposal |
| `POST /fits/:id/withdraw` | An officer, or its proposer until it's confirmed | Withdraws a fit |
| `GET /objects`, `/objects/:id` | Any account | `shared=true` lists those held by several people. Also filters by `holder_id` |
| `GET /healthz` | Anyone | Says whether the server is ready |

A list has up to 100 `items`, or `limit`. Pass its `next` as `after` for the following page. src/attribution.stet lists the materials.

A refused fit gets 409, with one of these as its `code`: `same_fragment`, `no_such_edge`, `edge_taken`, `no_common_material`, `no_common_date`, `already_proposed`, `wrong_status` or `over_quota`.

## What's proved, and what isn't

**Proved,** of the code that decides, for whatever fragments and fits it's given:
- An accepted fit never gives an edge a second partner.
- A fit is accepted exactly when it's between free edges of two fragments, and all the fragments of the resulting object have a material and a year in common.
- An object that's made by a join, a split or a correction has exactly the materials and years that all its fragments allow, and exactly their holders.
- After a split, two fragments are together exactly when the remaining fits connect them, and none is lost or in two objects.
- Objects are only joined or split for a caller who is signed in as a finds officer.

Loading those fragments and fits from the database, saving the outcome and signing in are only tested.

**Checked by the database on every write:** an edge has at most one confirmed partner, an object's fragments have a material and a year in common, both sides of a confirmed fit are in one object, and a fragment's holder never changes.

**Checked by the compiler:** the modules for fits and objects may not use the table of find spots, or the function that reads it.

**Only tested:**
- Who is shown a private find spot. One test tries every route as the holder of a joined piece, and requires the same replies wherever the other piece was found.
- The list of shared objects. The whole server is compared with a plain model over generated fits and withdrawals.
- Licences, the other permissions, quotas, filters, and whether a refusal names the material or the date.
- Requests that race, crashes during a join or a split, and an object of 1,024 fragments on two real copies of the server.
