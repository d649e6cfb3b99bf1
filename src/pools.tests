import server/scenarios { anonymous }
import ./offers { offer }
import ./samples { low_alkalinity }
import ./scenes { add_pool, record_reading, sign_up, with_server }

test "a member adds a pool, which needs a name and a volume" with scenarios {
  with_server(() => {
    ann = sign_up("ann")
    added = ann.post("/pools", `{"name":"Lido","volume_liters":50000}`)
    expect added.status() == 201 and added.int_at("volume_liters") == 50_000
    expect ann.post("/pools", `{"name":"","volume_liters":50000}`).status() == 400
    expect ann.post("/pools", `{"name":"Lido","volume_liters":0}`).status() == 400
    expect anonymous().post("/pools", `{"name":"Lido","volume_liters":50000}`).status() == 401
  })
}

test "a member sees and changes their own pools, and nobody else's" with scenarios {
  with_server(() => {
    (ann, bo) = (sign_up("ann"), sign_up("bo"))
    pool = add_pool(ann)
    expect ann.patch(pool, `{"volume_liters":42000}`).status() == 200
    expect bo.patch(pool, `{"volume_liters":1}`).status() == 404
    expect bo.get(pool).status() == 404 and bo.get("/pools").int_at("pools.size") == 0

    shown = ann.get(pool)
    expect shown.text_at("name") == "ann's pool" and shown.text_at("role") == "manager"
    expect shown.int_at("volume_liters") == 42_000
  })
}

test "a name and a volume are each changed alone, up to their limits" with scenarios {
  with_server(() => {
    ann = sign_up("ann")
    (pool, longest) = (add_pool(ann), "é".repeat(200))
    record_reading(ann, pool, low_alkalinity)
    expect ann.patch(pool, json.object().put("name", "{longest}é").finish()).status() == 400
    expect ann.patch(pool, json.object().put("name", longest).finish()).status() == 200
    expect ann.get(pool).int_at("volume_liters") == 50_000

    expect ann.patch(pool, `{"volume_liters":100000001}`).status() == 400
    expect ann.patch(pool, `{"volume_liters":100000000}`).status() == 200
    expect ann.get(pool).text_at("name") == longest

    shown = ann.get("{pool}/plan")
    expect offer(shown) == :steps(0, [603_635, 6_051_575, 404_205])
    expect List.filled_by(3, i => shown.text_at("plan.steps.{i}.product"))
      == ["muriatic_acid", "baking_soda", "muriatic_acid"]
  })
}

test "pools are listed in pages" with scenarios {
  with_server(() => {
    ann = sign_up("ann")
    pools = List.filled_by(3, _ => add_pool(ann))
    first = ann.get("/pools?limit=2")
    second = ann.get("/pools?limit=2&from={first.text_at("next")}")
    expect first.int_at("pools.size") == 2 and second.json_at("next") == "null"
    expect "/pools/{second.text_at("pools.0.id")}" == pools[2]
  })
}
