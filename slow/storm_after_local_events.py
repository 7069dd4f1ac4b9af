#!/usr/bin/env python3
"""Times a wide storm after some small local events, all through the routes and with autovacuum left to itself.

It takes a few minutes, so the gate doesn't run it. README.md says how to.
"""
import os
import sys
import time
from concurrent.futures import ThreadPoolExecutor
from datetime import date, timedelta

sys.path.insert(0, os.path.join(os.path.dirname(__file__), "..", "test"))
from service import event, march, running

EARLIER_EVENTS = int(os.environ.get("EARLIER_EVENTS", 30))
POLICIES = int(os.environ.get("POLICIES", 20_000))
AREAS = [f"Z{n}" for n in range(int(os.environ.get("AREAS", 2000)))]

# With no earlier events, a regrouping takes about a third of this on four cores.
MOST_SECONDS = POLICIES * 0.0015


def add_struck_home(server, adjuster_id, n):
    policy_id, property_id = server.add_home(f"HO-{n}", adjuster_id, AREAS[n % len(AREAS)])
    roof = {"property_id": property_id, "loss_date": march(1), "damage": "roof", "amount_cents": 500_000}
    server.post(f"/policies/{policy_id}/claims", roof)


with running() as server, ThreadPoolExecutor(4) as pool:
    adjuster_id = server.post("/accounts", {"name": "Ann", "role": "adjuster"})["id"]
    for n in range(EARLIER_EVENTS):
        day = str(date(2026, 2, 21) - timedelta(weeks=n))
        server.post("/events", {"name": f"Local {n}", "areas": ["N0", "N1"], "first_day": day, "last_day": day})
    list(pool.map(lambda n: add_struck_home(server, adjuster_id, n), range(POLICIES)))
    time.sleep(65)  # Autovacuum comes round once a minute.

    gale = server.timed_post("/events", event("Gale", AREAS, 1, 2), POLICIES, MOST_SECONDS)
    assert len(gale["changed_policies"]) == POLICIES and gale["totals"]["increase_cents"] == POLICIES * 400_000
    path = f"/events/{gale['new_events'][0]['id']}/redefine"
    longer = server.timed_post(path, {"event": event("Gale", AREAS, 1, 3)}, POLICIES, MOST_SECONDS)
    assert longer["changed_policies"] == []
