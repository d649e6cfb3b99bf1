import server/scenarios { anonymous }
import ./scenes { sign_up, with_server }

test "a member adds a pool, which needs a name and a volume" with scenarios {
  with_server(() => {
    ann = sign_up("ann")
    added = ann.post("/pools", `{"name":"Lido","volume_liters":50000}`)
    expect added.status() == 201 and added.int_at("volume_liters") == 50_000
    expect ann.post("/pools", `{"name":"","volume_liters":50000}`).status() == 400
    expect ann.post("/pools", `{"name":"Lido","volume_liters":0}`).status() == 400
    expect anonymous().post("/pools", `{"name":"Lido","volume_liters":50000}`).status() == 401
  })
}
