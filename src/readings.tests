import tasks
import server/scenarios { move_clock, wait }
import ./samples { ideal, low_alkalinity }
import ./scenes {
  add_pool, add_strip, listed_ids, now, reading, readings_path, record_reading, send_reading,
  sign_up, with_server,
}
import ./state { Reading }

test "a reading is saved with its index" with scenarios {
  with_server(() => {
    ann = sign_up("ann")
    pool = add_pool(ann)
    saved = send_reading(ann, pool, Water { ..ideal, ph: 8.2 })
    expect saved.status() == 201 and saved.text_at("balance") == "scaling"
    expect saved.json_at("saturation_index").starts_with("0.68")
    expect ann.get("{pool}/readings").json_at("readings.0") == saved.body

    soft = send_reading(ann, pool, Water { ..ideal, calcium_hardness: 0 })
    expect soft.json_at("saturation_index") == "null" and soft.text_at("balance") == "corrosive"
  })
}

test "a reading that's incomplete or impossible is refused" with scenarios {
  with_server(() => {
    ann = sign_up("ann")
    pool = add_pool(ann)
    for ph in ["", `"ph":14.01,`, `"ph":-1,`, `"ph":7.505,`, `"ph":7.5,"chlorine":2,`] {
      expect ann.post("{pool}/readings", reading(ideal).replace(`"ph":7.50,`, ph)).status() == 400
    }

    expect listed_ids(ann, pool, "readings") == []
  })
}

// The ranges and the decimal places in NOTES.md: two values that just fit, and three that don't.
const bounds: List<(Text, [Text; 2], [Text; 3])> = [
  ("ph", ["0.00", "14.00"], ["-0.01", "14.01", "7.001"]),
  ("total_alkalinity", ["0.0", "1500.0"], ["-0.1", "1500.1", "90.01"]),
  ("calcium_hardness", ["0.0", "5000.0"], ["-0.1", "5000.1", "90.01"]),
  ("cyanuric_acid", ["0.0", "1000.0"], ["-0.1", "1000.1", "90.01"]),
  ("dissolved_solids", ["0", "50000"], ["-1", "50001", "90.1"]),
  ("temperature_celsius", ["-5.0", "60.0"], ["-5.1", "60.1", "27.01"]),
]

fn reading_with(field: Str, value: Str) -> Text {
  usual = json.parse(reading(ideal)).at(field).json()
  reading(ideal).replace("\"{field}\":{usual}", "\"{field}\":{value}")
}

test "each figure is accepted to the ends of its range, and no further" with scenarios {
  with_server(() => {
    ann = sign_up("ann")
    pool = add_pool(ann)
    for (field, accepted, refused) in bounds {
      for value in accepted {
        expect ann.post("{pool}/readings", reading_with(field, value)).status() == 201
        expect ann.get("{pool}/plan").json_at("based_on.water.{field}") == value
      }

      for value in refused {
        expect ann.post("{pool}/readings", reading_with(field, value)).status() == 400
      }
    }
  })
}

test "readings are listed by when they were taken, and then by when they arrived" with scenarios {
  with_server(() => {
    ann = sign_up("ann")
    (pool, start) = (add_pool(ann), now())
    ids = [start - 1h, start - 3h, start - 1h, Moment.from_ms(-1)].map(
      time => send_reading(ann, pool, ideal, time).text_at("id")
    )
    expect listed_ids(ann, pool, "readings") == [ids[2], ids[0], ids[1], ids[3]]
  })
}

test "a page has 50 readings, unless it asks for 1 to 200" with scenarios {
  with_server(() => {
    ann = sign_up("ann")
    pool = add_pool(ann)
    ids = List.filled_by(51, _ => send_reading(ann, pool, low_alkalinity).text_at("id"))
    expect listed_ids(ann, pool, "readings") == ids[1..].reversed()

    next = ann.get("{pool}/readings").text_at("next").percent_encode()
    last_page = ann.get("{pool}/readings?from={next}")
    expect last_page.int_at("readings.size") == 1 and last_page.text_at("readings.0.id") == ids[0]
    expect last_page.json_at("next") == "null"

    expect ann.get("{pool}/readings?limit=200").int_at("readings.size") == 51
    for limit in [0, 201] {
      expect ann.get("{pool}/readings?limit={limit}").status() == 400
    }
  })
}

test "a fast clock can't hide the readings that come after it" with scenarios {
  with_server(() => {
    ann = sign_up("ann")
    pool = add_pool(ann)
    expect send_reading(ann, pool, ideal, now() + 6m).status() == 400

    early = send_reading(ann, pool, ideal, now() + 4m).text_at("id")
    wait(1m)
    later = send_reading(ann, pool, ideal, now()).text_at("id")
    expect listed_ids(ann, pool, "readings") == [later, early]
  })
}

test "an undated reading is the latest, even after the server's clock is set back" with scenarios {
  with_server(() => {
    ann = sign_up("ann")
    pool = add_pool(ann)
    first = send_reading(ann, pool, ideal).text_at("id")
    move_clock(-1h)
    second = send_reading(ann, pool, ideal).text_at("id")
    expect listed_ids(ann, pool, "readings") == [second, first]
  })
}

test "a dated reading is the latest too, after the server's clock is set back" with scenarios {
  // In the first case the server's clock has gone wrong, and in the second it has been put right.
  (set_back, caller_is_ahead) = each((2m, 3m), (1h, 0s))
  with_server(() => {
    ann = sign_up("ann")
    pool = add_pool(ann)
    record_reading(ann, pool, ideal)
    move_clock(-set_back)
    second = send_reading(ann, pool, ideal, now() + caller_is_ahead).text_at("id")
    expect ann.get("{pool}/plan").text_at("based_on.reading_id") == second
  })
}

test "a late reading still isn't the latest, after the server's clock is set back" with scenarios {
  (set_back, age) = each((2m, 1m), (1h, 6m))
  with_server(() => {
    ann = sign_up("ann")
    pool = add_pool(ann)
    first = send_reading(ann, pool, ideal).text_at("id")
    move_clock(-set_back)
    late = send_reading(ann, pool, ideal, now() - age).text_at("id")
    expect listed_ids(ann, pool, "readings") == [first, late]
  })
}

test "whatever fails, an acknowledged reading is kept and a retry doesn't save it twice"
    with scenarios {
  with_server(() => {
    ann = sign_up("ann")
    pool = add_pool(ann)
    senders = List.filled_by(2, i => ann.with_header("idempotency-key", "key-{i}"))
    replies = simulate(() => tasks.map_index(2, i => send_reading(senders[i], pool, ideal)))
    saved = listed_ids(ann, pool, "readings")
    for reply in replies {
      if reply.end is :status(201) { expect saved.has(reply.text_at("id")) }
    }

    expect senders.all(sender => send_reading(sender, pool, ideal).status() == 201)
    expect listed_ids(ann, pool, "readings").size == 2
  })
}

test "a repeat gets the first reply, however old its reading is" with scenarios {
  time =
    each("2027-03-01T08:00:00.123456Z", "1969-12-31T23:59:59.999Z", "0000-01-01T00:00:00+23:59")
  body = reading(ideal, Moment.epoch()).replace("{Moment.epoch()}", time)
  with_server(() => {
    ann = sign_up("ann")
    (pool, repeating) = (add_pool(ann), ann.with_header("idempotency-key", "first"))
    first = repeating.post("{pool}/readings", body)
    again = repeating.post("{pool}/readings", body)
    expect again.status() == 201 and again.body == first.body
    expect again.header("x-already-done") == "1"
  })
}

test "a repeat doesn't bring back an earlier release's verdict on a reading that can't be true" {
  water = Water { ..ideal, dissolved_solids: 179 }
  saved = SavedReading {
    id: "first",
    taken_at: Moment.epoch(),
    reading: Reading { water, source: :visit },
  }

  view = view_of(saved)
  stored = Created(ReadingView { ..view, balance: :balanced }).respond().as_repeat()
  expect view.balance == :unknown
  expect with_current_verdict(stored).bytes()?.utf8() == json.encode(view)
}

test "each limit lets in all of its readings, whatever else was sent, and no more" with scenarios {
  set_time_limit(5m)
  (is_strip, at_once, refill) = each((true, 300, 1m), (false, 10_000, 24h / 10_000))
  with_server(() => {
    ann = sign_up("ann")
    pool = add_pool(ann)
    sender = if is_strip { add_strip(ann, pool) } else { ann }
    (repeating, start) = (sender.with_header("idempotency-key", "first"), now())
    record_reading(repeating, pool, ideal)

    // None of these saves a reading.
    for _ in 0..20 {
      record_reading(repeating, pool, ideal)
      expect send_reading(repeating, pool, ideal, start).status() == 409
      expect send_reading(sender, pool, ideal, start + 1h).status() == 400
      expect sender.post(readings_path(sender, pool), `{"ph":7.5}`).status() == 400
      expect send_reading(ann, "/pools/gone", ideal).status() == 404
    }

    var saved = 1
    while send_reading(sender, pool, ideal).status() == 201 { saved += 1 }
    expect saved == at_once + (now() - start).ms() / refill.ms()
    expect send_reading(sender, pool, ideal).status() == 429
  })
}
