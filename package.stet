stet 55 sha384:26ddffcae810c9e652173bd82c143449b901fbec22662ef3d37be99e9c436ea6b13803723d2f2c6d0cbd96cded67af8a

// All that this program may access.
limits src/main.stet
  may listen on ($HOST or 127.0.0.1):($PORT or 8080)
  may connect to $DATABASE_URL

  // One file says which rows a statement can reach. Plain SQL can reach any.
  only src/access may use server/tables
  only src/exclusions may use src/access.own_exclusions
  only src/people may use src/access.seal_exclusions
  only src/loading may use src/access.exclusions_for_matching
  only src/matchmaker, src/saving may use src/loading.standings
  nobody may use db.unchecked

  // A route takes one of that file's callers, which refuse a token that has ended.
  only src/access may use http.SignedIn.admit
