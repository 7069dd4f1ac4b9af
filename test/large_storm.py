#!/usr/bin/env python3
"""Merges and splits a storm that struck many policies, which takes several batches."""
import os

from service import event, load_claims, running, skip_without_psql

POLICIES = int(os.environ.get("POLICIES", 10_000))
AREAS = [f"Z{n}" for n in range(1000)]

skip_without_psql()


def regroup(server, path, body, adjustment_cents):
    result = server.timed_post(path, body, POLICIES)
    changes = [(row["policy_id"], row["adjustment_cents"]) for row in result["changed_policies"]]
    assert changes == [(id, adjustment_cents) for id in range(1, POLICIES + 1)]
    return [new["id"] for new in result["new_events"]]


with running() as server:
    load_claims(POLICIES, len(AREAS), server.post("/accounts", {"name": "Ann", "role": "adjuster"})["id"])
    parts = [event("Gale", AREAS, 1, 2), event("Hail", AREAS, 5, 6)]
    storms = regroup(server, "/events", parts[0], 400_000) + regroup(server, "/events", parts[1], 200_000)
    [week] = regroup(server, "/events/merge", {"event_ids": storms, "name": "Week"}, 100_000)
    gale, _ = regroup(server, f"/events/{week}/split", {"parts": parts}, -100_000)
    assert server.get(f"/policies/{POLICIES}")["payable_cents"] == 600_000

    # Each roof is in every part, and each part has every area.
    parts = [event(f"Part {n}", AREAS, 1, 2) for n in range(100)]
    overlap = {"between": [part["name"] for part in parts], "claims": POLICIES, "amount_cents": POLICIES * 500_000}
    assert server.post(f"/events/{gale}/split/preview", {"parts": parts})["overlaps"] == [overlap]
