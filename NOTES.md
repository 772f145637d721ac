# Notes

## What must always hold
1. A broken edge never has more than one confirmed partner.
2. An object's fragments always have a material and a year in common, and the object shows exactly those that they all allow.
3. Two fragments are in one object exactly when confirmed fits connect them.
4. Joining or splitting never changes who holds my fragment.
5. Nobody but me and the finds officers learns my private find spot, whatever my fragment is joined to. So in anyone else's search by `place`, it matches nothing.
6. Only a finds officer confirms a fit, or undoes a confirmed one.
7. The list of shared objects has every object whose pieces are held by several people, and no other.
8. An account has at most one token. One that has been replaced is refused, even in a request that was still arriving.
9. Unless `place` narrows them, an edge's candidates are exactly the other edges that meet these three conditions, after any join, split, correction or measurement. So I'm never offered a fit that the register would refuse, and if your edge is offered for mine, mine is offered for yours.
   - A fit between the two would be accepted as a proposal now, leaving aside who asks, licences and quotas.
   - No fit between the same two edges has ever been rejected, or withdrawn after being confirmed.
   - If both are measured, the gap between their lengths plus the gap between their thicknesses is at most `within_mm`.
10. Only its holder or an officer changes an edge's measurement, and joining or splitting never does.
11. Searching by place only narrows a list. It never adds an item, or changes one, or changes their order.
12. I'm never given a fragment, or an edge of one, whose find spot doesn't have the text that I asked for.
13. However many searches one account sends, the register still answers me.
14. Only a finds officer changes the attribution of a piece in a shared object, or one that an officer has changed.
15. Every token that's issued is on record with who issued it, and nobody can remove or change that record.

## Other rules
- A searcher lists each material that a fragment could be, which is usually one.
- Whoever records a fragment holds it for good.
- A private find spot is for the fragment's holder and the finds officers. Holding another piece of the same object gives no right to it.
- A fit is proposed by a licensed searcher who holds at least one of its two fragments. The other holder isn't asked.
- Only a finds officer withdraws a confirmed fit.
- Any finds officer manages accounts, so officers are fully trusted: one can issue a token for any account but the first officer's, and act as its owner. An account can't be removed or demoted, so someone is shut out by replacing tokens, as README.md says.
- Only officers read the record of tokens, and it starts with the release that added it. A request for a token that's refused leaves no record.
- While a holder keeps correcting a piece, each step in proposing, confirming and withdrawing its fit succeeds at the first try, within 2 s. The corrections wait their turn.
- Everyone who is signed in sees all fragments, measurements, fits, objects and names. Only its searcher and the officers see a licence.
- A find spot is free text, and is private unless `is_public` is sent as true. A description is never private.
- The first officer's only token is ADMIN_TOKEN. To replace it, change the setting and restart every copy of the server.
- A licence lasts to the end of its last day, in UTC. Without one a searcher can't record or propose, but can still read, correct and measure their fragments, hide a find spot and withdraw a proposal. Their waiting proposals can still be confirmed.
- An officer can't have a licence, so no account both proposes a fit and confirms it.
- A date range includes both its years, so one year in common is enough. Years run from -1,000,000 to 9999, and those BC are negative.
- A fragment with no confirmed fit is an object by itself. An object has the number of its first recorded fragment, so after a join the other object's number gets 404.
- Two fragments may meet along several edges, and fits may form a ring. Withdrawing a fit splits an object only if no other fits connect its two sides.
- A fit is judged when it's proposed, and again when it's confirmed. If it's refused then, it stays proposed, and can be confirmed once whatever was in its way is withdrawn.
- If fragments have neither a material nor a year in common, the refusal names the material.
- Several proposals may compete for an edge, but the same two edges have only one open fit.
- A rejected or withdrawn fit stays on record and is final. The same edges can be proposed again.
- Fits' numbers may have gaps, and an object's `holder_ids` are in no set order.
- A holder who breaks rule 14 gets 403 `not_an_officer`, after any 400 or 404 and before any 409, and none of that request is saved. They can still change the description, find spot and measurements.
- An attribution that's sent back as it's shown is no change, whoever sends it. Its materials in another order are one, since that order is saved and shown.
- An officer's change of an attribution lasts through joins and splits, and even if an officer changes it back. Those made before rule 14 was added don't count.
- A correction is refused if it would leave the object's fragments with no material or year in common. An officer has to withdraw a fit first.
- An edge starts unmeasured. Its length and thickness are recorded together, in whole millimetres from 1 to 2,000, even once it's fitted. They never refuse or undo a fit.
- A measurement that's out of range gets 400 whoever sends it, even for an edge that doesn't exist.
- Without `place`, candidates are the same whoever asks. The smallest difference comes first, and pairs with an unmeasured edge come last. Ties go by fragment number, then edge number.
- A pair that's left out of the candidates for an earlier fit, or for its measurements, can still be proposed by hand.
- A search by `place` looks in the find spots that the caller may see: the public ones, their own, and for an officer all of them. So it never finds someone else's private spot, and its reply doesn't say that any were left out. A correction counts at once, and so does hiding a spot.
- A find spot matches if the text is anywhere in its `place`. A to Z match in either case, every other character matches only itself, and nothing is trimmed. For a candidate, only its own fragment's spot counts.
- A `place` to search for has 1 to 500 characters and isn't blank. An empty one gets 400, though the other filters take an empty value as left out. `limit` isn't a filter, and an empty one gets 400.
- Among 50,000 fragments of four edges, any page of fragments, edges or candidates comes within a second, with or without `place`.
- A fragment can't be deleted, and its number of edges can't be changed.
- A searcher may record 50,000 fragments and propose 100,000 fits. A fragment has up to 1,000 edges. In characters, a description has up to 2,000, a find spot 500, a name 200 and a licence number 100.
- While one account sends many slow requests, other accounts' ordinary reads and writes are answered within 2 s. That account's own may wait or get 429, as README.md says, but never get 429 if it sends one at a time.

## Known limits
These are accepted, and are exceptions to the times above.

- A decision needn't come within 2 s on an object of more than 1,000 fragments. With 5,000, a step takes 1 s when nobody else is writing. It took up to 4 s while a holder kept correcting a piece, or kept proposing and withdrawing its fits, though it still succeeded at the first try.
- About 100 writes a second is enough. Writers of fragments and fits take turns to commit, so when many change the same few objects, some get 503 and have to try again.
- One account can fill the disk. Its rate of writes isn't limited, and each write with a new `idempotency-key` keeps its reply for a day.
- Four accounts that send slow requests together can fill a copy's database connections.
- A search needn't be quick among places that were written to slow it. If all 50,000 places are one character repeated 500 times, a search for 250 characters that nearly match takes 2.5 s, or 9 s if they're emoji.
- Candidates needn't be quick among fragments that have hundreds of edges, whether or not those agree with the edge asked about. A page takes about a second for a million edges whose objects agree with the one asked about, and 7 s for ten million. One searcher could record 50 million, and a page then gets 504 after 30 s. An officer can get such fragments out of the way by correcting their attribution, though until Postgres next analyzes the tables, a page can still take 10 s.
