# Notes

## Open questions
- **Can a fragment have more than one material?** The spec says "its material", but also "no material in common". A searcher lists each material that the fragment could be, which is usually one.
- **Who may see a private find spot?** We took it to be the fragment's holder and the finds officers. Holding another piece of the same object gives no right to it.
- **Can a fragment change hands?** The spec has no gift or sale, so whoever records a fragment holds it for good.
- **Who may withdraw a confirmed fit?** Only a finds officer, since it took one to confirm it.

## What must always hold
1. A broken edge never has more than one confirmed partner.
2. An object's fragments always have a material and a year in common, and the object shows exactly those that they all allow.
3. Two fragments are in one object exactly when confirmed fits connect them.
4. Joining or splitting never changes who holds my fragment.
5. Nobody but me and the finds officers learns my private find spot, whatever my fragment is joined to.
6. Only a finds officer confirms a fit, or undoes a confirmed one.
7. The list of shared objects has every object whose pieces are held by several people, and no other.
