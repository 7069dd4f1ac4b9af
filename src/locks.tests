// Callers who act at the same time, and servers that fail partway.
import sql
import tasks
import server/scenarios { Reply, TestClient, wait }
import server/test_db
import ./requests { other_requests, regrouping_requests }
import ./scenes {
  Home, add_home, add_person, admin, define, event_json, february, merge, paid_in_full, post_policy,
  split, struck_twice, with_server, with_server_after,
}

with scenarios

// ## While a regrouping runs

test "during a regrouping, reads go on and a write is told to try again" {
  with_server(() => {
    home = struck_twice()
    _ = tasks.all(
      () => with db.Pool = db.new_pool(), db.Db = test_db.of_scene() {
        db.transaction_no_retry(tx => {
          _ = tx.execute_and_count("select pg_advisory_xact_lock({events_lock})")
          wait(2s)
        })
      },
      () => {
        wait(1s)
        expect home.payable() == 600_000
        refused = home.pay(1, "a")
        expect refused.status() == 503 and refused.header("retry-after") == "1"
        expect refused.text_at("code") == "regrouping_in_progress"
      },
    )
    expect home.pay(1, "a").status() == 201
  })
}

// A regrouping's last write waits at the commit for advisory lock 1, if a test is holding that.
const pause_regroupings: Sql = """
  create function pause() returns trigger language plpgsql as $$
    begin perform pg_advisory_xact_lock_shared(1); return null; end $$;
  create constraint trigger pause after insert on refiling
    initially deferred for each row execute function pause()
  """

fn patient_database() -> db.Database {
  var database = test_db.of_scene()
  database.idle_transaction_timeout = none
  database
}

// Merges events 1 and 2, and plays the scene while that's holding all of its locks.
fn during_merge<T: Owned>(by: TestClient, scene: fn() -> T) -> T {
  (result, merged) = tasks.all(
    () => with db.Pool = db.new_pool(), db.Db = patient_database() {
      db.transaction_no_retry(tx => {
        _ = tx.execute_and_count("select pg_advisory_xact_lock(1)")
        wait(2s)
        scene()
      })
    },
    () => {
      wait(1s)
      merge([1, 2], by: by)
    },
  )
  expect merged.status() == 201
  result
}

test "an adjuster's token can be revoked while a regrouping is changing their policy" {
  with_server_after([pause_regroupings], () => {
    home = struck_twice()
    during_merge(admin(), () => {
      expect admin().delete("/accounts/2/token").status() == 204
      expect home.show().status() == 401
    })
  })
}

test "no other route waits for a regrouping" {
  with_server_after([pause_regroupings], () => {
    _ = paid_in_full()
    during_merge(add_person("mia", "manager").client, () => {
      for other in other_requests() {
        began = Clock.monotonic()
        expect other.send().status() == other.status
        expect Clock.monotonic() - began < 1s
      }
    })
  })
}

// A server has 16 connections to the database.
const crowd = 20

// Has a crowd send requests during a merge, and returns their statuses. Someone else has to be able
// to read while they're in progress.
fn read_beside_crowd(home: Home, send: concurrent fn(Int) -> Reply) -> List<Int> {
  (statuses, _) = tasks.all(
    () => {
      wait(3s)
      tasks.map_index(crowd, i => send(i).status())
    },
    () => during_merge(admin(), () => {
      wait(20s)
      expect admin().with_timeout(1s).get(home.path).end is :status(200)
    }),
  )
  statuses
}

test "reads go on while many regroupings are asked for, and three of those wait their turn" {
  with_server_after([pause_regroupings], () => {
    statuses = read_beside_crowd(struck_twice(), i => {
      admin().post("/events", event_json("Fog {i}", ["S9"], 1, 1))
    })

    expect statuses.sorted() == List.filled(3, 201) + List.filled(crowd - 3, 503)
    expect admin().post("/events", event_json("Ice", ["S9"], 1, 1)).status() == 201
  })
}

fn halves() -> List<Text> {
  [event_json("Gale", ["N1"], 1, 3), event_json("Hail", ["N1"], 4, 6)]
}

test "a manager whose id is over 1000 can split an event while nothing else is running" {
  with_server_after(["select setval('account_id_seq', 1000)"], () => {
    (mia, week) = (add_person("mia", "manager"), define("Week", ["N1"], 1, 6))
    expect mia.id > 1000 and split(week, halves(), by: mia.client).status() == 201
  })
}

test "a valid split is told to retry just if every place in the line is taken" {
  free_place = each(0..=4)  // No place is numbered 0.
  with_server(() => {
    week = define("Week", ["N1"], 1, 6)
    reply = with db.Pool = db.new_pool(), db.Db = patient_database() {
      db.transaction_no_retry(tx => {
        _ = tx.execute_and_count("""
          select pg_advisory_xact_lock({events_lock}::bigint + place)
          from generate_series(1, 4) place where place <> {free_place}
          """)
        split(week, halves())
      })
    }

    if free_place == 0 {
      expect reply.status() == 503 and reply.text_at("code") == "regrouping_in_progress"
    } else {
      expect reply.status() == 201
    }
  })
}

test "during a regrouping, no route lets a crowd keep others from reading" {
  wanted = each(regrouping_requests() + other_requests())
  with_server_after([pause_regroupings], () => {
    (home, _) = (paid_in_full(), add_person("mia", "manager"))
    expect read_beside_crowd(home, _ => wanted.send()).has(wanted.status)
  })
}

// The database's rules make a commit take its turn by a hash of each policy's id. So a new policy
// may have to wait for a regrouping that changes many others.
const many_policies: Sql = """
  insert into policy (id, number, number_key, holder, deductible_cents, adjuster_id)
    select id, id::text, id::text, 'A. Holder', 0, 1 from generate_series(1001, 4000) id;
  insert into property (id, policy_id, address, address_key, area)
    select id, id, '', '', 'N1' from policy;
  insert into claim (id, policy_id, property_id, loss_date, damage, amount_cents, description, recorded_by)
    select id, id, id, '2027-02-03', 'roof', 1, '', 1 from policy
  """

// Returns the reply to the first that's refused or kept waiting.
fn import_policies(prefix: Int) -> Reply {
  for n in 0..1000 {
    began = Clock.monotonic()
    reply = post_policy(admin(), "NEW-{prefix}-{n}", 2)
    if reply.status() != 201 or Clock.monotonic() - began > 1s { return reply }
  }

  panic("no policy shared a turn with the regrouping")
}

test "reads go on while many policies are added during a large regrouping" {
  with_server_after([pause_regroupings, many_policies], () => {
    expect read_beside_crowd(struck_twice(), import_policies) == List.filled(crowd, 503)
  })
}

// ## While previews run

fn preview_merge() -> Reply {
  admin().post("/events/merge/preview", scenes.merge_json([1, 2], "Merged"))
}

test "during a regrouping, a preview answers from what's committed" {
  with_server_after([pause_regroupings], () => {
    (_, before) = (struck_twice(), preview_merge())
    expect during_merge(admin(), preview_merge).body == before.body
    expect preview_merge().text_at("code") == "event_retired"
  })
}

// Plays the scene while any preview that's sent is stuck at its first read of the events' areas.
fn with_previews_paused(scene: fn()) {
  with db.Pool = db.new_pool(), db.Db = patient_database() {
    db.transaction_no_retry(tx => {
      _ = tx.execute_and_count("lock table event_area")
      wait(3s)
      scene()
    })
  }
}

test "four of a crowd's previews run, each from one moment, while others read and write" {
  with_server(() => {
    (home, before) = (struck_twice(), preview_merge())
    (replies, _) = tasks.all(
      () => {
        wait(1s)
        tasks.map_index(crowd, _ => preview_merge())
      },
      () => with_previews_paused(() => {
        began = Clock.monotonic()
        expect home.pay(600_000, "a").status() == 201 and home.payable() == 600_000
        expect Clock.monotonic() - began < 1s
      }),
    )
    expect replies.count(reply => reply.status() == 200) == 4
    for reply in replies {
      if reply.status() == 200 {
        expect reply.body == before.body
      } else {
        expect reply.status() == 503 and reply.header("retry-after") == "1"
        expect reply.text_at("code") == "too_many_previews"
      }
    }

    expect preview_merge().int_at("changed_policies.0.paid_cents") == 600_000
  })
}

test "reads go on while the line of regroupings is full and a crowd asks for previews" {
  with_server(() => {
    home = struck_twice()
    (statuses, _) = tasks.all(
      () => {
        wait(1s)
        tasks.map_index(2 * crowd, i => {
          path = if i < crowd { "/events/preview" } else { "/events" }
          admin().post(path, event_json("Fog {i}", ["S9"], 1, 1)).status()
        })
      },
      () => with_previews_paused(() => {
        expect admin().with_timeout(1s).get(home.path).end is :status(200)
      }),
    )
    expect [200, 201].map(status => statuses.count(sent => sent == status)) == [4, 4]
  })
}

// ## Races and retries

test "a preview that races its regrouping sees none of it or all of it, and never stops it" {
  with_server(() => {
    (_, before) = (struck_twice(), preview_merge())
    (shown, merged) = simulate(only: [], () => tasks.all(preview_merge, () => merge([1, 2])))
    expect scenes.figures(merged) == scenes.figures(before)
    expect shown.body == before.body or shown.text_at("code") == "event_retired"
  })
}

test "a payment that races a regrouping can't take it past its limit" {
  with_server(() => {
    home = struck_twice()
    (paid, result) = simulate(
      only: [],
      () => tasks.all(
        () => home.pay(600_000, "a"),
        () => admin().post("/events/2/withdraw", `{"at_most":{"newly_overpaid_cents":0}}`),
      ),
    )
    expect (paid.status(), result.status()) is (201, 409) | (409 | 503, 201)
    expect home.show().int_at("balance_cents") >= 0
  })
}

test "two claims at once share one deductible, and the second report of a roof is flagged" {
  with_server(() => {
    (home, _) = (add_home(add_person("ann"), "HO-1"), define("Gale", ["N1"], 1, 2))
    kinds = ["roof", "roof", "walls"]
    _ = simulate(only: [], () => tasks.map_index(3, i => home.report(1, kinds[i], 300_000)))
    expect home.adjustments() == [200_000, 300_000]
  })
}

test "two payments at once can't both take the balance" {
  with_server(() => {
    home = struck_twice()
    statuses =
      simulate(only: [], () => tasks.map_index(2, i => home.pay(600_000, "check {i}").status()))
    expect statuses.sorted() == [201, 409]
  })
}

test "one check that's sent twice at once, spaced differently, is recorded once" {
  with_server(() => {
    (home, references) = (struck_twice(), ["check 1", "check\u{a0}1"])
    statuses =
      simulate(only: [], () => tasks.map_index(2, i => home.pay(1, references[i]).status()))
    expect statuses.sorted() == [201, 409]
  })
}

test "of two managers who merge the same events at once, one is refused" {
  with_server(() => {
    home = struck_twice()
    statuses = simulate(only: [], () => tasks.map_index(2, i => merge([1, 2], "Week {i}").status()))
    expect statuses.sorted() == [201, 409] and home.adjustments() == [400_000, 200_000, 100_000]
  })
}

test "a claim that's recorded as its event is merged ends up in the merged event" {
  with_server(() => {
    (_, other) = (struck_twice(), add_home(add_person("bo"), "HO-2"))
    (merged, recorded) = simulate(only: [], () => {
      tasks.all(() => merge([1, 2]), () => other.post_claim(february(5), "roof", 500_000))
    })

    if recorded.status() != 201 {
      expect recorded.text_at("code") == "regrouping_in_progress"
      _ = other.report(5, "roof", 500_000)
    }

    expect other.show().int_at("settlements.0.event_id") == merged.int_at("new_events.0.id")
    expect other.adjustments() == [400_000]
  })
}

test "whatever fails, a merge happens whole or not at all, and its retry gets the result" {
  set_time_limit(5m)
  with_server(() => {
    (home, manager) = (struck_twice(), admin().with_header("idempotency-key", "k"))
    _ = simulate(() => merge([1, 2], by: manager))
    events = admin().get("/events").int_at("items.size")
    expect (events, home.payable()) is (2, 600_000) | (1, 700_000)

    expect merge([1, 2], by: manager).int_at("changed_policies.0.adjustment_cents") == 100_000
    expect home.adjustments() == [400_000, 200_000, 100_000]
  })
}

test "a claim that's sent again after a lost reply is recorded once" {
  with_server(() => {
    home = add_home(add_person("ann"), "HO-1")
    retrying = Home { ..home, adjuster: home.adjuster.with_header("idempotency-key", "k") }
    _ = simulate(only: [:lost_reply], () => retrying.post_claim(february(1), "roof", 1))
    expect retrying.post_claim(february(1), "roof", 1).status() == 201
    expect admin().get("/claims").int_at("items.size") == 1
  })
}

test "a correction is recorded once under its key, and is turned away during a regrouping" {
  with_server_after([pause_regroupings], () => {
    home = paid_in_full()
    retrying = Home { ..home, adjuster: home.adjuster.with_header("idempotency-key", "k") }
    (first, again) = (retrying.correct_payment(1, 60_000), retrying.correct_payment(1, 60_000))
    expect (first.status(), again.status()) == (201, 201) and again.body == first.body
    during_merge(admin(), () => {
      refused = home.correct_payment(1, 50_000)
      expect refused.status() == 503 and refused.text_at("code") == "regrouping_in_progress"
      expect home.adjuster.get("/payments/1/corrections").json_at("items") == "[{first.body}]"
    })
  })
}

test "of corrections at once, each begins where the last ended, and a twin changes nothing" {
  with_server(() => {
    (home, amounts) = (paid_in_full(), [10, 10, 20])
    replies = simulate(only: [], () => tasks.map_index(3, i => home.correct_payment(1, amounts[i])))
    made = replies.filter(reply => reply.status() == 201).sorted_by(reply => reply.int_at("id"))
    expect replies.count(reply => reply.contains("no_change")) == 3 - made.size
    var cents = 600_000
    for correction in made {
      expect correction.int_at("before_cents") == cents
      cents = correction.int_at("amount_cents")
    }

    expect made.size >= 2 and home.show().int_at("paid_cents") == cents
  })
}

test "a payment and corrections of two others at once can't take the balance more than once" {
  with_server(() => {
    home = struck_twice()
    _ = [home.pay(1, "a"), home.pay(1, "b")]
    statuses = simulate(only: [], () => tasks.map_index(3, i => {
      if i == 0 {
        home.pay(599_998, "c").status()
      } else {
        home.correct_payment(i, 599_999).status()
      }
    }))

    expect statuses.sorted() == [201, 409, 409] and home.show().int_at("balance_cents") == 0
  })
}

test "a correction that races a regrouping is either in its result or comes after it" {
  with_server(() => {
    home = paid_in_full()
    _ = home.correct_payment(1, 1)
    (raised, result) = simulate(only: [], () => {
      tasks.all(
        () => home.correct_payment(1, 500_000),
        () => admin().post("/events/2/withdraw", `{}`),
      )
    })

    paid = result.int_at("changed_policies.0.paid_cents")
    expect (raised.status(), paid) is (201, 500_000) | (409 | 503, 1)
    expect home.show().int_at("paid_cents") == paid
  })
}
