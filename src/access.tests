import server/scenarios { anonymous }
import server/two_worlds
import ./samples { ideal }
import ./scenes {
  add_pool, add_strip, addition, id_of, reading, record_reading, share, sign_up, with_server,
}

type Caller = manager | technician | owner | stranger | strip | nobody

// Each route's status for a manager, a technician and an owner, as README.md gives them.
const routes: List<(Text, Text, [Int; 3])> = [
  ("GET", "", [200, 200, 200]),
  ("GET", "/plan", [200, 200, 200]),
  ("GET", "/readings", [200, 200, 200]),
  ("POST", "/readings", [201, 201, 403]),
  ("GET", "/additions", [200, 200, 200]),
  ("POST", "/additions", [201, 201, 201]),
  ("PATCH", "", [200, 403, 403]),
  ("GET", "/people", [200, 403, 403]),
  ("PUT", "/people/:member_id", [200, 403, 403]),
  ("DELETE", "/people/:member_id", [204, 403, 403]),
  ("POST", "/keys", [201, 403, 403]),
  ("GET", "/keys", [200, 403, 403]),
  ("DELETE", "/keys/:key_id", [204, 403, 403]),
  ("DELETE", "", [204, 403, 403]),
]

fn body_for(method: Str, route: Str) -> Text {
  match (method, route) {
    ("POST", "/readings") => reading(ideal)
    ("POST", "/additions") => addition(:soda_ash, 745)
    ("POST", "/keys") => `{"label":"Steps"}`
    ("PATCH", _) => `{"volume_liters":42000}`
    ("PUT", _) => `{"role":"technician"}`
    else => ""
  }
}

test "each of a pool's routes lets in just the callers that it should" with scenarios {
  caller = each(Caller.all)
  with_server(() => {
    (ann, tom, olga, bo) = (sign_up("ann"), sign_up("tom"), sign_up("olga"), sign_up("bo"))
    pool = add_pool(ann)
    _ = add_pool(bo)
    _ = share(ann, pool, tom, "technician")
    _ = share(ann, pool, olga, "owner")
    record_reading(ann, pool, ideal)
    member_id = share(ann, pool, sign_up("gus"), "owner")
    strip = add_strip(ann, pool)
    key_id = ann.get("{pool}/keys").text_at("keys.0.id")

    client = [ann, tom, olga, bo, strip, anonymous()][Int(caller)]
    for (method, route, statuses) in routes {
      path = pool + route.replace(":member_id", member_id).replace(":key_id", key_id)
      expected = match caller {
        :manager | :technician | :owner => statuses[Int(caller)]
        :stranger => 404
        :strip | :nobody => 401
      }

      expect (method, route, client.call(method, path, body_for(method, route)).status())
        == (method, route, expected)
    }
  })
}

test "someone who was removed can't get an earlier reply by repeating its request" with scenarios {
  route = each("/readings", "/additions")
  with_server(() => {
    (ann, tom) = (sign_up("ann"), sign_up("tom"))
    pool = add_pool(ann)
    tom_id = share(ann, pool, tom, "technician")
    repeating = tom.with_header("idempotency-key", "visit-1")
    expect repeating.post(pool + route, body_for("POST", route)).status() == 201

    _ = ann.delete("{pool}/people/{tom_id}")
    expect repeating.post(pool + route, body_for("POST", route)).status() == 409
  })
}

test "a stranger can't tell that a pool exists" with scenarios {
  two_worlds.run(with_server, worlds => {
    (ann, bo) = (sign_up("ann"), sign_up("bo"))
    record_reading(bo, add_pool(bo), ideal)
    added = worlds.secretly(
      owner: ann,
      outsiders: [bo, anonymous()],
      () => ann.post("/pools", `{"name":"Lido","volume_liters":50000}`),
    )

    pool = "/pools/{added.text_at("id")}"
    worlds.also_get([pool, "{pool}/plan", "{pool}/readings", "{pool}/additions", "/pools?limit=1"])
  })
}

test "a stranger can't tell that a pool has a reading, an addition, a key or another person"
    with scenarios {
  set_time_limit(5m)
  (method, route) = each(
    ("POST", "/readings"),
    ("POST", "/additions"),
    ("POST", "/keys"),
    ("PUT", "/people/:member_id"),
  )
  two_worlds.run(with_server, worlds => {
    (ann, tom, bo) = (sign_up("ann"), sign_up("tom"), sign_up("bo"))
    (lido, spa) = (add_pool(ann), add_pool(bo))
    _ = share(bo, spa, tom, "technician")
    record_reading(bo, spa, ideal)
    path = lido + route.replace(":member_id", id_of(tom))
    _ = worlds.secretly(
      owner: ann,
      outsiders: [bo, anonymous()],
      () => ann.call(method, path, body_for(method, route)),
    )
  })
}
