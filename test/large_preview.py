#!/usr/bin/env python3
"""Previews a large merge while an adjuster works, and previews a withdrawal while that merge runs."""
import os
from concurrent.futures import ThreadPoolExecutor

from service import event, march, running, skip_without_psql, sql

POLICIES = int(os.environ.get("POLICIES", 20_000))
MERGE = {"event_ids": [1, 3], "name": "Big"}
EVENTS_LOCK = 0x53746F726D  # As in src/locks.stet. The first preview's place is five after it.

skip_without_psql()


def load_paid_homes(adjuster_id):
    """Each has a $5,000 roof under Gale and $3,000 windows under Wind, and has been paid in full."""
    sql(f"""
        begin;
        insert into policy (number, number_key, holder, deductible_cents, adjuster_id)
          select 'HO-' || n, 'ho-' || n, 'A. Holder', 100000, {adjuster_id} from generate_series(1, {POLICIES}) n;
        insert into property (policy_id, address, address_key, area) select id, '1 Elm Road', '1 elm road', 'A' from policy;
        analyze policy, property;
        insert into claim (policy_id, property_id, loss_date, damage, amount_cents, description, recorded_by,
            candidates, event_id, status)
          select policy_id, id, day::date, damage, cents, '', {adjuster_id}, array[event_id], event_id, 'counted'
          from property, (values ('2026-03-01', 'roof', 500000, 1), ('2026-03-05', 'windows', 300000, 3))
            loss (day, damage, cents, event_id);
        insert into settlement select policy_id, event_id, amount_cents, 100000, amount_cents - 100000 from claim;
        insert into adjustment (policy_id, cause, payable_before_cents, payable_after_cents, amount_cents, adjuster_id, made_by)
          select id, 'claim_recorded', 0, 600000, 600000, adjuster_id, adjuster_id from policy;
        insert into payment (policy_id, amount_cents, reference, reference_key, recorded_by)
          select id, 600000, 'first', 'first', adjuster_id from policy;
        analyze;
        commit;
        """)


def wait_for_lock(key, request):
    held = f"""select count(*) from pg_locks where locktype = 'advisory' and granted
        and database = (select oid from pg_database where datname = current_database())
        and classid = {key >> 32} and objid = {key & 0xFFFFFFFF}"""
    while sql(held) == "0":
        assert not request.done(), request.result()


with running() as server, ThreadPoolExecutor(1) as pool:
    adjuster_id = server.post("/accounts", {"name": "Ann", "role": "adjuster"})["id"]
    for storm in [event("Gale", ["A"], 1, 2), event("Hail", ["B"], 3, 4), event("Wind", ["A", "B"], 5, 6)]:
        server.post("/events", storm)
    load_paid_homes(adjuster_id)
    q, property_id = server.add_home("Q", adjuster_id, "B")
    walls = {"property_id": property_id, "loss_date": march(3), "damage": "walls", "amount_cents": 400_000}
    server.post(f"/policies/{q}/claims", walls)

    preview = pool.submit(server.timed_post, "/events/merge/preview", MERGE, POLICIES)
    wait_for_lock(EVENTS_LOCK + 5, preview)
    assert server.call("POST", f"/policies/{q}/claims", {**walls, "damage": "roof"})[0] == 201

    # Q is in the last batch, but its new claim came after the preview's moment.
    assert preview.result()["overlaps"] == [{"between": ["Hail", "Big"], "claims": 1, "amount_cents": 400_000}]

    shown = server.post("/events/merge/preview", MERGE)
    assert shown["totals"] == {"increase_cents": POLICIES * 100_000, "decrease_cents": 700_000, "newly_overpaid_cents": 0}
    merge = pool.submit(server.timed_post, "/events/merge", {**MERGE, "at_most": shown["totals"]}, POLICIES)
    wait_for_lock(EVENTS_LOCK, merge)
    status, withdrawal = server.call("POST", "/events/2/withdraw/preview", {})
    assert status == 200 and not merge.done() and withdrawal["totals"]["decrease_cents"] == 700_000
    assert all(merge.result()[name] == shown[name] for name in ["claims", "changed_policies", "totals"])
