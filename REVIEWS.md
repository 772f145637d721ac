# Reviews

## 2027-01-08, after the search by place
**No bug found.** There are three things for the owner to decide.

### What was tried
All of it was over HTTP, against the running server. The large registers were loaded by SQL.
- 45 random histories, against a model written for this review, with 2,000 searches in pages of 1, 2 and 100. In 15 of them, 12 callers confirmed, withdrew and corrected at once. All agreed.
- Odd text in `place` (`%`, `_`, `\`, `+`, `null`, quotes, NUL, bad UTF-8, É, 500 and 501 emoji), numbers and dates at their limits, a licence's last day, and another list's `next`.
- Every route with no token, a made-up one, a replaced one and another searcher's. One `idempotency-key` repeated, raced, and sent by someone else.
- Killing the server five times while eight callers recorded and joined 400 fragments, with retries. Nothing was lost or doubled.
- 50,000 fragments of four edges with ordinary places and 70,000 fits. The slowest page took 0.6 s, or 2 s with 16 callers at once. A search took the same time whether or not 49,500 hidden spots had its text.
- Joining and splitting an object of 10,000 fragments (1 s each), and two fragments that meet along 1,000 edges.

### For the owner to decide
1. **One searcher can stall the server for everyone.** NOTES.md names two slow searches, but not that other callers wait for them. Each takes a register that was filled on purpose, within one searcher's quota. The server recovered once the searches stopped. Should one account be able to do this?
   - A searcher has 50,000 fragments, each with a private place of 500 🌊. They send `GET /fragments?place=` with 2 🌊, an `x` and 247 🌊. One such search took 9.6 s. With 16 at once, all got 504, and an officer's `GET /me` waited 29.5 s. The officer can't correct those places without taking over the account, or delete the fragments.
   - The same fragments have 1,000 edges each. With 16 requests at once for the candidates of one of those edges, the officer's `GET /me` got 504 after 30 s. Reading takes no licence, so any account can send these.
2. **A search by place leaves out other people's private spots, and its reply doesn't say so.** Bo records a piece at "secret" and keeps it private, as is the default. Ann's `place=secret` gives an empty list, of fragments and of candidates, so she may think that nothing was found there. This is the first open question in NOTES.md. Matching private spots would give them away, so the present answer looks like the right one.
3. **Is `within_mm=` with no value meant to get 400?** It does. README.md calls it a filter, and NOTES.md says that filters other than `place` take an empty value as left out, as `year=` does. A form with that box left blank would be refused.

Seen once, and not counted: straight after those 1,000-edge fragments were loaded by SQL, candidates for an edge that agreed with none of them took 20 s, and then 0.3 s. It didn't happen again, even while 12,000 more were recorded through the API.

## 2027-01-08, a second look, where the review above didn't go
**No bug found.** There are four more things for the owner to decide, and the slow page above has now been repeated.

### What was tried
All of it was over HTTP, against the built server. The registers of 20,000 fragments or more were mostly loaded by SQL.
- Corrections: 31 odd `PATCH` bodies, such as half an attribution, nulls, repeated names and fields that can't be changed. A refused one saved nothing. Also odd values of `is_public` and `shared`, and filters sent twice.
- Repeating a publication, under its `idempotency-key`, after the spot was hidden. It stayed hidden. No find spot or token reached the log, and a reply with a private spot is marked `no-store`.
- Upgrading a register of 892 fragments from the first release, with two copies starting at once, and later `pg_dump` and `pg_restore`. The lists of fragments, objects, fits and accounts were unchanged, and work went on.
- Ending 373 database connections in mid-transaction, while six callers recorded, joined and split, with retries. Nothing was lost or doubled, and every object matched its fits and fragments. So did the filters on objects and fits, across pages.
- Up to 16 writers on separate objects, through two copies. They made 130 to 190 writes a second, and none got 503.
- An object of 50,000 fragments, which took 0.5 s to add a piece to and up to 10 s to split. Also one edge with 90,000 waiting proposals.
- Searches among 50,000 fragments of four edges, each repeated, with Postgres's statistics missing, old and fresh. The slowest page took 0.7 s.
- README.md's example, which works as it says.

### For the owner to decide
1. **Nothing says whose tokens to replace when an officer is shut out.** NOTES.md says to replace theirs, and those of any accounts that they added or issued one for. Officer 4 issues a token for officer 5, who is away, and then has their own replaced. With 5's token they still read a private find spot. No route shows who added an account or issued its token, and the log only has `POST /accounts/:id/token`, without the account's number. So the only sure way is to replace every account's token. Should the register record who did these?
2. **A holder can redate a shared object at any time, and overrule an officer's correction.** Ann's and Bo's pieces, both of 1550 to 1700, are joined. Bo's licence is revoked, and he then corrects his piece to 1700 alone. The object now shows 1700 to 1700. Ann's waiting fit with a piece of 1600 to 1650 gets 409 `no_common_date`, and so does correcting her own piece to end in 1650. An officer puts Bo's dates back, and Bo changes them again. No reply shows the earlier dates or who changed them. In the same way, he can undo the cure that NOTES.md gives for fragments with hundreds of edges. Replacing his token or withdrawing the fit stops him. Should an officer's correction, or a joined piece's attribution, be the holder's to change?
3. **One holder can hold up an officer's decisions on their object.** NOTES.md says that some get 503 when many change the same few objects, but it only takes one account. While Bo kept correcting his piece's description, one request at a time, the slowest step in proposing, confirming and withdrawing its fit took 7 s. With four at a time, 9 of the officer's 21 tries got 503. Each got through when it was tried again.
4. **A searcher with no licence can fill the database's disk.** NOTES.md says that writes aren't limited, and that their replies are kept for a day. Sending `PATCH /fragments/:id` with `{}` and a new `idempotency-key`, for a fragment with the longest description and place, stored 33 MB in 20 s, one request at a time. At that rate it's about 140 GB a day.

### The slow page from the review above
It comes back when fragments of 1,000 edges have been added since Postgres last analyzed the tables, even if they don't agree with the edge asked about.
- With automatic analysis off, 20,000 of them made a page take 10 s, and 0.02 to 0.4 s after `analyze object`.
- With Postgres's defaults, 4,500 were recorded through the API beside 50,000 ordinary ones. The first eight or so pages took 2.3 s each, and later ones 0.3 s.

It isn't counted, since such fragments are a known limit. But NOTES.md only gives times for those whose objects agree.
