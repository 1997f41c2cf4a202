stet 55 sha384:26ddffcae810c9e652173bd82c143449b901fbec22662ef3d37be99e9c436ea6b13803723d2f2c6d0cbd96cded67af8a

// All that this program may access. If its code needs more, stet check says what to add.
limits src/main.stet
  may listen on ($HOST or 127.0.0.1):($PORT or 8080)
  may connect to $DATABASE_URL

  // One module says which rows a statement can reach. Plain SQL can reach any (stet doc POSTGRES).
  only src/access may use server/tables
  only src/standings may use src/access.Viewer.looking_at
  only src/decisions may use src/access.Decider.manage_locked_party
  only src/accounts may use src/access.Registrar.lock_and_manage
  only src/handover may use src/access.Manager.shops_going_to, src/access.Manager.resources_going_to
  only src/handover may use src/access.Manager.links_going_to
  nobody may use db.unchecked
