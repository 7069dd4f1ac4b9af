#!/usr/bin/env python3
"""Defines a large storm on a database whose plans were made while it had just a small one."""
import time

from service import event, load_claims, march, running, skip_without_psql, sql

POLICIES = 3000
AREAS = [f"Z{n}" for n in range(1000)]

skip_without_psql()

with running() as server:
    adjuster_id = server.post("/accounts", {"name": "Ann", "role": "adjuster"})["id"]
    load_claims(POLICIES, len(AREAS), adjuster_id)
    server.post("/events", event("Small", ["N1"], 1, 2))
    sql("analyze policy, property, claim, event, event_area, settlement, adjustment")

    # Postgres keeps a plan once it has run a statement a few times.
    for n in range(10):
        policy_id, property_id = server.add_home(f"SMALL-{n}", adjuster_id, "N1")
        loss = {"property_id": property_id, "loss_date": march(1), "damage": "roof", "amount_cents": 500_000}
        server.post(f"/policies/{policy_id}/claims", loss)

    assert len(server.post("/events", event("Large", AREAS, 1, 2))["changed_policies"]) == POLICIES

# A session's counts are only sure to be reported once it has ended.
while sql("select count(*) from pg_stat_activity where usename = current_user and datname = current_database() and pid <> pg_backend_pid()") != "0":
    time.sleep(0.1)

scanned = sql(f"select relname, seq_tup_read from pg_stat_user_tables where seq_tup_read > 200 * {POLICIES}")
assert scanned == "", f"these tables were scanned for each policy: {scanned}"
