stet 55 sha384:26ddffcae810c9e652173bd82c143449b901fbec22662ef3d37be99e9c436ea6b13803723d2f2c6d0cbd96cded67af8a

// All that this program may access. If its code needs more, stet check says what to add.
limits src/main.stet
  may listen on ($HOST or 127.0.0.1):($PORT or 8080)
  may connect to $DATABASE_URL

  // One file says which rows a statement can reach. Plain SQL can reach any.
  only src/access may use server/tables
  only src/register may use src/access.fragments_to_regroup
  only src/register may use src/access.objects_to_regroup
  only src/fits may use src/access.fits_to_decide
  only src/edges may use src/access.measurements_to_change
  nobody may use db.unchecked

  // The library's callers go by a token as it was before the request's body arrived. A route has to
  // take one from src/access, which looks at the token again in the route's own transaction.
  nobody may use http.SignedIn.admit, http.Staff.admit, http.MaybeStaff.admit
  nobody may use http.IfSignedIn.admit, verbs.HasRole.admit

  // Fits and objects can't reveal a find spot, since their code can't read one.
  only src/find_spots may use src/access.own_find_spots, src/access.visible_find_spots
  only src/fragments may use src/find_spots.load
  only src/fragments, src/candidates may use src/find_spots.Search.fragments_for
