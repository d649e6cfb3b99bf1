// Tests of the whole server. The first two find each route by themselves.
import server/access_test { Customer }
import server/request_search
import server/scenarios { day, wait }
import ./samples { ideal }
import ./scenes {
  add_pool, add_strip, log_in, record_addition, record_reading, share, sign_up, with_server,
}
import ./water { Water }

fn set_up_customer(name: Str) -> Customer {
  (manager, spare_session) = (sign_up(name), log_in(name))
  (technician, owner, leaver) = (sign_up("{name}-t"), sign_up("{name}-o"), sign_up("{name}-l"))
  pool = add_pool(manager)
  _ = share(manager, pool, technician, "technician")
  _ = share(manager, pool, owner, "owner")
  leaver_id = share(manager, pool, leaver, "technician")
  record_reading(technician, pool, Water { ..ideal, ph: 8 })
  strip = add_strip(manager, pool)
  record_reading(strip, pool, Water { ..ideal, ph: 7.9 })
  record_addition(owner, pool, :muriatic_acid, 300)
  Customer {
    people: [manager, technician, owner, strip],
    refused: [
      (owner, "PUT PATCH /pools/:id/*"),
      (owner, "POST /pools/:id/readings"),
      (owner, "POST /pools/:id/keys"),
      (technician, "GET POST DELETE /pools/:id/keys/*"),
    ],
    leavers: [
      (spare_session, spare_session.new_request("POST", "/logout", "")),
      (leaver, manager.new_request("DELETE", "{pool}/people/{leaver_id}", "")),
    ],
  }
}

test "each route keeps customers apart" with scenarios {
  set_time_limit(5m)

  // A technician works for many customers, so any manager who has a member's id can let them in.
  access_test.run(with_server, set_up_customer, [
    :shared_input("PUT /pools/:id/people/:member_id", "member_id"),
  ])
}

test "no sequence of requests breaks a rule" (seed: request_search.Seed) with scenarios {
  request_search.run(with_server, seed, set_up_customer)
}

test "an old session needs the password to delete the account" with scenarios {
  with_server(() => {
    ann = sign_up("ann")
    wait(day)
    expect ann.delete("/me").status() == 403
    expect ann.call("DELETE", "/me", `{"password":"ann password"}`).status() == 204
  })
}
