import server/scenarios
import ./samples { ideal, low_alkalinity }
import ./scenes {
  add_pool, id_of, record_addition, record_reading, send_reading, share, sign_up, with_server,
}

test "a technician records readings, an owner only looks, and neither manages" with scenarios {
  with_server(() => {
    (ann, tom, olga) = (sign_up("ann"), sign_up("tom"), sign_up("olga"))
    pool = add_pool(ann)
    tom_id = share(ann, pool, tom, "technician")
    _ = share(ann, pool, olga, "owner")
    expect ann.get("{pool}/people").int_at("people.size") == 3

    record_reading(tom, pool, ideal)
    expect send_reading(olga, pool, ideal).status() == 403
    expect olga.delete("{pool}/people/{tom_id}").status() == 403
    for person in [tom, olga] {
      expect person.get("/pools").int_at("pools.size") == 1
      expect person.get("{pool}/plan").status() == 200
      expect person.patch(pool, `{"volume_liters":1}`).status() == 403
      expect person.put("{pool}/people/{tom_id}", `{"role":"owner"}`).status() == 403
    }
  })
}

test "a technician who is made an owner is listed once, and records only additions" with scenarios {
  with_server(() => {
    (ann, tom) = (sign_up("ann"), sign_up("tom"))
    pool = add_pool(ann)
    _ = share(ann, pool, tom, "technician")
    record_reading(tom, pool, low_alkalinity)
    tom_id = share(ann, pool, tom, "owner")

    people = json.parse(ann.get("{pool}/people").body).at("people").decode<List<Person>>()
    expect people.filter(person => person.id == tom_id).map(person => person.role) == [:owner]
    expect send_reading(tom, pool, low_alkalinity).status() == 403
    record_addition(tom, pool, :muriatic_acid, 300)
  })
}

test "someone who is removed or leaves loses the pool" with scenarios {
  with_server(() => {
    (ann, tom, olga) = (sign_up("ann"), sign_up("tom"), sign_up("olga"))
    pool = add_pool(ann)
    (tom_id, olga_id) = (share(ann, pool, tom, "technician"), share(ann, pool, olga, "owner"))
    record_reading(tom, pool, ideal)
    expect tom.get("{pool}/plan").status() == 200

    expect ann.delete("{pool}/people/{tom_id}").status() == 204
    expect olga.delete("{pool}/people/{olga_id}").status() == 204
    expect tom.get("{pool}/plan").status() == 404 and olga.get("{pool}/plan").status() == 404
    expect ann.get("{pool}/readings").int_at("readings.size") == 1
  })
}

test "a pool has just the manager who added it" with scenarios {
  with_server(() => {
    (ann, bo) = (sign_up("ann"), sign_up("bo"))
    people = "{add_pool(ann)}/people"
    expect ann.put("{people}/{id_of(bo)}", `{"role":"manager"}`).status() == 400
    expect ann.put("{people}/{id_of(ann)}", `{"role":"owner"}`).status() == 409
    expect ann.delete("{people}/{id_of(ann)}").status() == 409
  })
}

test "knowing someone's name isn't enough to put a pool in their list" with scenarios {
  with_server(() => {
    (ann, bo) = (sign_up("ann"), sign_up("bo"))
    expect ann.put("{add_pool(ann)}/people/bo", `{"role":"owner"}`).status() == 404
    expect bo.get("/pools").int_at("pools.size") == 0
  })
}

test "a stranger can't see a pool's people, or join them" with scenarios {
  with_server(() => {
    (ann, bo) = (sign_up("ann"), sign_up("bo"))
    people = "{add_pool(ann)}/people"
    _ = add_pool(bo)
    expect bo.get(people).status() == 404
    expect bo.put("{people}/{id_of(bo)}", `{"role":"owner"}`).status() == 404
    expect ann.get(people).int_at("people.size") == 1
  })
}
