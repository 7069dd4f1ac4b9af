#!/usr/bin/env python3
"""Races writes that other programs might make, which take none of the server's locks."""
import time

from service import event, running, skip_without_psql, sql, start_psql

skip_without_psql()

WAITING = "select count(*) from pg_stat_activity where datname = current_database() and wait_event_type = 'Lock'"


def race(first, second):
    """Has the first checked, but only commits it once the second has ended or is waiting for it.

    Returns whether the second was saved.
    """
    early, late = start_psql(), start_psql()
    early.stdin.write(f"begin; {first}; set constraints all immediate; select 'checked';\n")
    early.stdin.flush()
    assert early.stdout.readline() == "checked\n", first
    late.stdin.write(f"{second};\n")
    late.stdin.close()
    while late.poll() is None and sql(WAITING) == "0":
        time.sleep(0.01)

    assert early.communicate("commit;")[0] == "" and early.returncode == 0, first
    output = late.stdout.read()
    assert late.wait() == 0 or "a claim is misfiled" in output, output
    return late.returncode == 0


with running() as server:
    adjuster_id = server.post("/accounts", {"name": "Ann", "role": "adjuster"})["id"]
    policy_id, property_id = server.add_home("HO-1", adjuster_id, "S9")
    server.post("/events", event("Gale", ["N1"], 1, 2))
    report = f"insert into claim values (1, {policy_id}, {property_id}, '2026-03-01', 'roof', 1, '', false, 1)"
    assert not race(report, "update property set area = 'N1'"), "a property moved into a storm, and left its claim"
