#!/usr/bin/env python3
"""Races each pair of writes that other programs might make, which take none of the server's locks."""
import itertools
import time

from service import event, march, running, skip_without_psql, sql, start_psql

skip_without_psql()

WAITING = "select count(*) from pg_stat_activity where datname = current_database() and wait_event_type = 'Lock'"


def race(first, second):
    """Has the first checked, but only commits it once the second has ended or is waiting for it.

    Returns whether the second was saved.
    """
    early, late = start_psql(), start_psql()
    early.stdin.write(f"begin; {first}; set constraints all immediate; select 'checked';\n")
    early.stdin.flush()
    assert early.stdout.readline() == "checked\n", first
    late.stdin.write(f"{second};\n")
    late.stdin.close()
    while late.poll() is None and sql(WAITING) == "0":
        time.sleep(0.01)

    assert early.communicate("commit;")[0] == "" and early.returncode == 0, first
    output = late.stdout.read()
    assert late.wait() == 0 or "a claim is misfiled" in output, output
    return late.returncode == 0


def set_up(server, adjuster_id, n):
    """Returns writes that are each harmless alone, though some pairs bring a claim into a storm.

    The storm is in the area IN on the 1st. A cabin in the area OUT has an unmatched claim on the 9th,
    and a shed in the area FAR has one on the 1st.
    """
    inside, outside, far = f"IN-{n}", f"OUT-{n}", f"FAR-{n}"
    storm = server.post("/events", event(f"Gale {n}", [inside], 1, 1))["new_events"][0]["id"]
    policy, _ = server.add_home(f"HO-{n}", adjuster_id, inside)
    cabin, shed = [server.post(f"/policies/{policy}/properties", {"address": area, "area": area})["id"] for area in [outside, far]]
    late, early = [
        server.post(f"/policies/{policy}/claims", {"property_id": id, "loss_date": march(day), "damage": "roof", "amount_cents": 1})["id"]
        for id, day in [(cabin, 9), (shed, 1)]
    ]
    return [
        f"insert into claim values (default, {policy}, {cabin}, '{march(1)}', 'walls', 1, '', false, 1)",
        f"update claim set loss_date = '{march(1)}' where id = {late}",
        f"update claim set property_id = {cabin} where id = {early}",
        f"update property set area = '{inside}' where id = {cabin}",
        f"insert into event_area values ({storm}, '{outside}')",
        f"""with added as (insert into event values (default, 'Hail', 'hail {n}', '{march(9)}', '{march(9)}', 1) returning id)
            insert into event_area select id, '{inside}' from added""",
    ]


# Worked out without the view that the triggers use. No write here files a claim, so none may be covered.
COVERED = """
    select claim.id from claim join property on property.id = property_id join event_area using (area)
      join event on event.id = event_area.event_id where loss_date between first_day and last_day"""

with running() as server:
    adjuster_id = server.post("/accounts", {"name": "Ann", "role": "adjuster"})["id"]
    refused = set()
    for n, pair in enumerate(itertools.permutations(range(6), 2)):
        writes = set_up(server, adjuster_id, n)
        first, second = writes[pair[0]], writes[pair[1]]
        if not race(first, second):
            refused.add(pair)
        assert sql(COVERED) == "", f"a claim was left out of its storm by: {first}; {second}"

    # Only the pairs that do harm are refused, in either order.
    harmful = {(claim, place) for claim in [0, 1, 2] for place in [3, 4]} | {(3, 5)}
    assert refused == harmful | {pair[::-1] for pair in harmful}, refused
