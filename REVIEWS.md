# Reviews

## 2027-01-08, after the search by place
**No bug found.** There are three things for the owner to decide.

### What was tried
All of it was over HTTP, against the running server. The large registers were loaded by SQL.
- 45 random histories, against a model written for this review, with 2,000 searches in pages of 1, 2 and 100. In 15 of them, 12 callers confirmed, withdrew and corrected at once. All agreed.
- Odd text in `place` (`%`, `_`, `\`, `+`, `null`, quotes, NUL, bad UTF-8, É, 500 and 501 emoji), numbers and dates at their limits, a licence's last day, and another list's `next`.
- Every route with no token, a made-up one, a replaced one and another searcher's. One `idempotency-key` repeated, raced, and sent by someone else.
- Killing the server five times while eight callers recorded and joined 400 fragments, with retries. Nothing was lost or doubled.
- 50,000 fragments of four edges with ordinary places and 70,000 fits. The slowest page took 0.6 s, or 2 s with 16 callers at once. A search took the same time whether or not 49,500 hidden spots had its text.
- Joining and splitting an object of 10,000 fragments (1 s each), and two fragments that meet along 1,000 edges.

### For the owner to decide
1. **One searcher can stall the server for everyone.** NOTES.md names two slow searches, but not that other callers wait for them. Each takes a register that was filled on purpose, within one searcher's quota. The server recovered once the searches stopped. Should one account be able to do this?
   - A searcher has 50,000 fragments, each with a private place of 500 🌊. They send `GET /fragments?place=` with 2 🌊, an `x` and 247 🌊. One such search took 9.6 s. With 16 at once, all got 504, and an officer's `GET /me` waited 29.5 s. The officer can't correct those places without taking over the account, or delete the fragments.
   - The same fragments have 1,000 edges each. With 16 requests at once for the candidates of one of those edges, the officer's `GET /me` got 504 after 30 s. Reading takes no licence, so any account can send these.
2. **A search by place leaves out other people's private spots, and its reply doesn't say so.** Bo records a piece at "secret" and keeps it private, as is the default. Ann's `place=secret` gives an empty list, of fragments and of candidates, so she may think that nothing was found there. This is the first open question in NOTES.md. Matching private spots would give them away, so the present answer looks like the right one.
3. **Is `within_mm=` with no value meant to get 400?** It does. README.md calls it a filter, and NOTES.md says that filters other than `place` take an empty value as left out, as `year=` does. A form with that box left blank would be refused.

Seen once, and not counted: straight after those 1,000-edge fragments were loaded by SQL, candidates for an edge that agreed with none of them took 20 s, and then 0.3 s. It didn't happen again, even while 12,000 more were recorded through the API.
