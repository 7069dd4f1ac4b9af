#!/usr/bin/env python3
"""Merges and splits a storm that struck many policies, which takes several batches."""
import os
import time

from service import event, running, skip_without_psql, sql

POLICIES = int(os.environ.get("POLICIES", 10_000))
AREAS = [f"Z{n}" for n in range(1000)]

skip_without_psql()


def load_claims(adjuster_id):
    """Gives each policy a $5,000 claim on the 1st and a $3,000 one on the 5th, with no event yet."""
    sql(f"""
        insert into policy (number, number_key, holder, deductible_cents, adjuster_id)
          select 'HO-' || n, 'ho-' || n, 'A. Holder', 100000, {adjuster_id} from generate_series(1, {POLICIES}) n;
        insert into property (policy_id, address, address_key, area)
          select id, '1 Elm Road', '1 elm road', 'Z' || id % {len(AREAS)} from policy;
        insert into claim (policy_id, property_id, loss_date, damage, amount_cents, description, recorded_by)
          select policy_id, id, day::date, damage, cents, '', {adjuster_id} from property,
            (values ('2026-03-01', 'roof', 500000), ('2026-03-05', 'walls', 300000)) loss (day, damage, cents);
        """)


def regroup(server, path, body, adjustment_cents):
    began = time.monotonic()
    result = server.post(path, body)
    print(f"{path} took {time.monotonic() - began:.1f} s for {POLICIES} policies", flush=True)
    changes = [(row["policy_id"], row["adjustment_cents"]) for row in result["changed_policies"]]
    assert changes == [(id, adjustment_cents) for id in range(1, POLICIES + 1)]
    return [new["id"] for new in result["new_events"]]


with running() as server:
    load_claims(server.post("/accounts", {"name": "Ann", "role": "adjuster"})["id"])
    parts = [event("Gale", AREAS, 1, 2), event("Hail", AREAS, 5, 6)]
    storms = regroup(server, "/events", parts[0], 400_000) + regroup(server, "/events", parts[1], 200_000)
    [week] = regroup(server, "/events/merge", {"event_ids": storms, "name": "Week"}, 100_000)
    regroup(server, f"/events/{week}/split", {"parts": parts}, -100_000)
    assert server.get(f"/policies/{POLICIES}")["payable_cents"] == 600_000
