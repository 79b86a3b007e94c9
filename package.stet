stet 55 sha384:26ddffcae810c9e652173bd82c143449b901fbec22662ef3d37be99e9c436ea6b13803723d2f2c6d0cbd96cded67af8a

// All that this program may access. If its code needs more, stet check says what to add.
limits src/main.stet
  may listen on ($HOST or 127.0.0.1):($PORT or 8080)
  may connect to $DATABASE_URL

  // One file says which rows a statement can reach. Plain SQL can reach any (stet doc POSTGRES).
  only src/access may use server/tables, members_sql.member_names
  only src/nightly may use src/access.next_passes, src/access.paths_for_pass, src/access.stacks_for_pass
  // An agent's key is a `SignedIn` too, so its routes are kept from what engineers reach.
  only src/agents, src/path_search, src/paths, src/retests, src/stacks, src/tunnel_types may use src/access.agents, src/access.layers, src/access.paths, src/access.probes, src/access.retests, src/access.stacks, src/access.tunnel_types
  only src/paths, src/suspects may use src/path_search.stet
  only src/tunnel_types may use src/stacks.recompute_those_using
  only src/probes may use src/wanted_probes.advance
  only src/origins may use src/access.login_turns, src/access.own_login_turns, db.skip_caller_check
  nobody may use db.unchecked

  // A role is only given as the server starts, and no route can get past its caller's rank.
  only src/admins may use src/access.admin_roles, members.set_role, members.allowed_by_app
  only src/main may use src/admins.stet

  // A caller's filter can make a search as slow as they like. So one file runs them all, and never
  // by a call that takes the connections that probes and sessions need.
  only src/path_search may use server/db_query
  nobody may use db_query.Query.page, db_query.Query.record_page, db_query.Query.count
