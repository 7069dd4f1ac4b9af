#!/usr/bin/env python3
"""Corrects one payment many times through two copies of the server, which mustn't slow the others."""
import time
from concurrent.futures import ThreadPoolExecutor

from service import event, march, running, skip_without_psql, sql

MOST_CENTS = 100_000_000_000
CORRECTIONS = 3000

skip_without_psql()


def all_items(server, path):
    page = server.get(path)
    items = page["items"]
    while page.get("next"):
        page = server.get(f"{path}?after={page['next']}")
        items += page["items"]
    return items


def time_to_list_payments(server):
    times = []
    for _ in range(20):
        began = time.monotonic()
        server.get("/payments")
        times.append(time.monotonic() - began)
    return min(times)


with running(0) as first, running(1) as second, ThreadPoolExecutor(4) as pool:
    adjuster_id = first.post("/accounts", {"name": "Ann", "role": "adjuster"})["id"]
    first.post("/events", event("Gale", ["A"], 1, 2))
    policy_id, property_id = first.add_home("P", adjuster_id, "A")
    policy = f"/policies/{policy_id}"
    for damage in ["roof", "walls"]:
        first.post(f"{policy}/claims", {"property_id": property_id, "loss_date": march(1), "damage": damage, "amount_cents": MOST_CENTS})
    payments = [first.post(f"{policy}/payments", {"amount_cents": 1, "reference": f"check {n}"})["id"] for n in range(200)]
    usual = time_to_list_payments(first)

    path = f"/payments/{payments[0]}/corrections"
    list(pool.map(lambda n: [first, second][n % 2].post(path, {"amount_cents": n + 2, "reason": "A slip"}), range(CORRECTIONS)))
    first.post(path, {"amount_cents": MOST_CENTS, "reason": "🌩" * 2000})
    assert second.get(policy)["paid_cents"] == MOST_CENTS + 199

    # Each correction begins where the last one ended.
    made = all_items(second, path)
    assert len(made) == CORRECTIONS + 1 and made[-1]["reason"] == "🌩" * 2000
    assert [row["before_cents"] for row in made] == [1] + [row["amount_cents"] for row in made[:-1]]

    # Postgres now learns that every correction is of one payment.
    sql("analyze")
    assert time_to_list_payments(first) < 10 * usual
