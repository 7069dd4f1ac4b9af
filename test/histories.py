#!/usr/bin/env python3
"""Regroups one storm after drawn histories. None may give the database much more to read than it has with no history.

Postgres plans by the statistics that it last took, and a storm can be unlike anything in those.
This counts what it reads, since times would depend on what else the machine is doing.
"""
import os
import random
import time
from dataclasses import dataclass
from datetime import date, timedelta

from service import event, load_claims, running, skip_without_psql, sql

POLICIES = int(os.environ.get("POLICIES", 1000))
AREAS = [f"Z{n}" for n in range(2 * POLICIES)]

skip_without_psql()


@dataclass
class History:
    events: int = 0  # These all come before the storm, and are in areas of their own.
    areas_each: int = 1
    are_withdrawn: bool = False
    claims: int = 0  # One household made these, in those events' days and areas.
    insured_areas: int = POLICIES  # How many of the storm's areas have policies.
    analyzed_after: tuple = ()


def draw_histories(rng):
    for analyzed_after in [(), ("start",), ("history",), ("policies",), ("policies", "regrouping")]:
        for insured_areas in [rng.choice([1, 1, 20]), POLICIES]:
            yield History(
                rng.choice([8, 30, 60]), rng.choice([1, 2, 2, 50]), rng.random() < 0.3, rng.choice([0, 20]),
                insured_areas, analyzed_after,
            )


def play_history(server, adjuster_id, history):
    for n in range(history.events):
        day = str(date(2026, 2, 21) - timedelta(weeks=n))
        areas = [f"N{at}" for at in range(history.areas_each)]
        local = server.post("/events", {"name": f"Local {n}", "areas": areas, "first_day": day, "last_day": day})
        if history.are_withdrawn:
            server.post(f"/events/{local['new_events'][0]['id']}/withdraw", {})

    if history.claims:
        policy_id, property_id = server.add_home("Local", adjuster_id, "N0")
        loss = {"property_id": property_id, "loss_date": "2026-02-21", "damage": "roof", "amount_cents": 500_000}
        for _ in range(history.claims):
            server.post(f"/policies/{policy_id}/claims", loss)


def work_after(history):
    """Plays the history and then each kind of regrouping, on empty tables. Returns how much was read for each policy."""
    def reached(moment):
        if moment in history.analyzed_after:
            sql("analyze")

    def regroup(path, body):
        result = server.post(path, body)
        assert len(result["changed_policies"]) == POLICIES
        reached("regrouping")
        return [new["id"] for new in result["new_events"]]

    sql("drop schema public cascade; create schema public")
    with running() as server:
        sql(r"""select format('alter table %I set (autovacuum_enabled = off)', tablename)
            from pg_tables where schemaname = 'public' \gexec""")
        adjuster_id = server.post("/accounts", {"name": "Ann", "role": "adjuster"})["id"]
        reached("start")
        play_history(server, adjuster_id, history)
        reached("history")
        load_claims(POLICIES, history.insured_areas, adjuster_id)
        reached("policies")

        [gale] = regroup("/events", event("Gale", AREAS, 1, 2))
        [week] = regroup(f"/events/{gale}/redefine", {"event": event("Week", AREAS, 1, 6)})
        parts = regroup(f"/events/{week}/split", {"parts": [event("Gale", AREAS, 1, 2), event("Hail", AREAS, 5, 6)]})
        [week] = regroup("/events/merge", {"event_ids": parts, "name": "Week"})
        regroup(f"/events/{week}/withdraw", {})

    # A session reports its last counts as it ends. A page takes about as long to fetch as five rows do to read.
    while sql("select count(*) from pg_stat_activity where datname = current_database()") != "1":
        time.sleep(0.05)
    return float(sql("""select sum(pg_stat_get_blocks_fetched(oid) + pg_stat_get_tuples_returned(oid) / 5)
        from pg_class where relnamespace = 'public'::regnamespace""")) / POLICIES


usual = work_after(History())
print(f"{usual:.0f} for each policy, with no history", flush=True)
assert 0 < usual < 4000  # It's about 2,000 for any number of policies.

ratios = []
for history in draw_histories(random.Random(int(os.environ.get("SEED", 1)))):
    ratios.append(work_after(history) / usual)
    print(f"{ratios[-1]:.1f} times that after {history}", flush=True)
assert max(ratios) < 2
