# Notes

## What must always hold
1. A broken edge never has more than one confirmed partner.
2. An object's fragments always have a material and a year in common, and the object shows exactly those that they all allow.
3. Two fragments are in one object exactly when confirmed fits connect them.
4. I hold my fragment for good, so joining or splitting never changes who holds it.
5. Nobody but me and the finds officers learns my private find spot, whatever my fragment is joined to. So in anyone else's search by `place`, it matches nothing.
6. Only a finds officer confirms a fit, or undoes a confirmed one.
7. The list of shared objects has every object whose pieces are held by several people, and no other.
8. An account has at most one token. One that has been replaced is refused, even in a request that was still arriving.
9. Unless `place` narrows them, an edge's candidates are exactly the other edges that meet these three conditions, after any join, split, correction or measurement. So I'm never offered a fit that the register would refuse, and if your edge is offered for mine, mine is offered for yours.
   - A fit between the two would be accepted as a proposal now, leaving aside who asks, licences and quotas.
   - No fit between the same two edges has ever been rejected, or withdrawn after being confirmed.
   - If both are measured, the gap between their lengths plus the gap between their thicknesses is at most `within_mm`.
10. Only its holder or an officer changes an edge's measurement, and joining or splitting never does.
11. Searching by place only narrows a list. It never adds an item, or changes one, or changes their order.
12. I'm never given a fragment, or an edge of one, whose find spot doesn't have the text that I asked for.
13. However many searches or other slow requests one account sends, the register still answers my ordinary reads and writes, within 2 s.
14. Only a finds officer changes the attribution of a piece in a shared object, or one that an officer has changed.
15. Every token that's issued is on record with who issued it, and nobody can remove or change that record.

## Other rules
### Accounts
- Officers are fully trusted. Any of them can issue a token for any account but the first officer's, and act as its owner. An account can't be removed or demoted.
- A request for a token that's refused leaves no record.
- A licence lasts to the end of its last day, in UTC, and only its searcher and the officers see it. Without one a searcher can't record or propose, but can do all else, and their waiting proposals can still be confirmed.
- An officer can't have a licence, so no account both proposes a fit and confirms it.

### Fragments and corrections
- A fragment can't be deleted, and its number of edges can't be changed. Its description is never private, and its find spot is only public if `is_public` is sent as true.
- A date range includes both its years, so one year in common is enough. Years run from -1,000,000 to 9999, and those BC are negative.
- A holder's 403 under rule 14 comes after any 400 or 404, and before any 409. They can still change the description, find spot and measurements. A correction that's refused saves nothing, and doesn't count as an officer's change.
- An attribution that's sent back as it's shown is no change, whoever sends it. Its materials in another order are one, since that order is saved and shown.
- An officer's change of an attribution lasts through joins and splits, and even if an officer changes it back. Those made before rule 14 was added don't count.
- A measurement has both a length and a thickness, in whole millimetres from 1 to 2,000. One that's out of range gets 400, before any 404. A fitted edge can still be measured, and measurements never refuse or undo a fit.

### Fits and objects
- The other holder isn't asked about a proposal. Several proposals may compete for an edge, but the same two edges have only one open fit.
- A fit is judged when it's proposed, and again when it's confirmed. If it's refused then, it stays proposed, and can be confirmed once whatever was in its way is gone.
- A rejected or withdrawn fit is final, and is never deleted. The same edges can be proposed again, as can a pair whose measurements keep it out of the candidates.
- Two fragments may meet along several edges, and fits may form a ring.
- An object has the number of its first recorded fragment, so after a join the other object's number gets 404. Its `holder_ids` are in no set order, and fits' numbers may have gaps.

### Lists
- Without `place`, candidates are the same whoever asks. The smallest difference comes first, and pairs with an unmeasured edge come last. Ties go by fragment number, then edge number.
- A `place` to search for has 1 to 500 characters, isn't blank and isn't trimmed. The reply doesn't say that private spots were left out. Correcting or hiding a spot counts at once.
- An empty filter is taken as left out, but an empty `place` or `limit` gets 400.

### Sizes and times
- A searcher may record 50,000 fragments and propose 100,000 fits. A fragment has up to 1,000 edges. In characters, a description has up to 2,000, a find spot 500, a name 200 and a licence number 100.
- Among 50,000 fragments of four edges, any page of fragments, edges or candidates comes within a second, with or without `place`.
- While a holder keeps correcting a piece, each step in proposing, confirming and withdrawing its fit succeeds at the first try, within 2 s. The corrections wait their turn.

## Known limits
These are accepted, and the times above don't apply to them.

- A decision needn't come within 2 s on an object of more than 1,000 fragments. With 5,000, a step takes 1 s when nobody else is writing. It took up to 4 s while a holder kept correcting a piece, or kept proposing and withdrawing its fits, though it still succeeded at the first try.
- About 100 writes a second is enough. Writers of fragments and fits take turns to commit, so when many change the same few objects, some get 503 and have to try again.
- One account can fill the disk. Its rate of writes isn't limited, and each write with a new `idempotency-key` keeps its reply for a day.
- Four accounts that send slow requests together can fill a copy's database connections.
- A search needn't be quick among places that were written to slow it. If all 50,000 places are one character repeated 500 times, a search for 250 characters that nearly match takes 2.5 s, or 9 s if they're emoji.
- Candidates needn't be quick among fragments that have hundreds of edges, whether or not those agree with the edge asked about. A page takes about a second for a million edges whose objects agree with the one asked about, and 7 s for ten million. One searcher could record 50 million, and a page then gets 504 after 30 s. An officer can get such fragments out of the way by correcting their attribution, though until Postgres next analyzes the tables, a page can still take 10 s.
