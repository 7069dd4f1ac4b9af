#!/usr/bin/env python3
"""Records claims and payments through two copies of the server, while a storm is regrouped."""
import time
from concurrent.futures import ThreadPoolExecutor

from service import event, march, running

DAMAGES = ["roof", "walls", "windows", "interior", "contents", "grounds"]
PARTS = [event("Gale", ["N1"], 1, 3), event("Hail", ["N1"], 4, 6)]


def post_when_free(server, path, body):
    for _ in range(3000):
        status, reply = server.call("POST", path, body)
        if reply.get("code") != "regrouping_in_progress":
            return status, reply
        time.sleep(0.02)
    raise AssertionError("the regroupings never ended")


def report_and_pay(server, home, day):
    """Records a $2,000 claim, then tries to pay $1,500. Returns how much was paid."""
    policy_id, property_id = home
    loss = {"property_id": property_id, "loss_date": march(day), "damage": DAMAGES[day - 1], "amount_cents": 200_000}
    status, reply = post_when_free(server, f"/policies/{policy_id}/claims", loss)
    assert status == 201, reply
    payment = {"amount_cents": 150_000, "reference": f"check {day}"}
    status, reply = post_when_free(server, f"/policies/{policy_id}/payments", payment)
    assert status == 201 or reply["code"] == "more_than_owed", reply
    return 150_000 if status == 201 else 0


with running(0) as first, running(1) as second, ThreadPoolExecutor(12) as pool:
    adjuster_id = first.post("/accounts", {"name": "Ann", "role": "adjuster"})["id"]
    homes = [first.add_home(f"HO-{n}", adjuster_id, "N1") for n in range(60)]
    week = first.post("/events", event("Week", ["N1"], 1, 6))["new_events"][0]["id"]
    work = {
        home: [pool.submit(report_and_pay, [first, second][day % 2], home, day) for day in range(1, 7)]
        for home in homes
    }

    # This stops before the work does, since a later regrouping would mend a misfiled claim.
    while not work[homes[-10]][0].done():
        parts = first.post(f"/events/{week}/split", {"parts": PARTS})["new_events"]
        merge = {"event_ids": [part["id"] for part in parts], "name": "Week"}
        time.sleep(0.05)
        week = second.post("/events/merge", merge)["new_events"][0]["id"]
        time.sleep(0.05)

    for (policy_id, _), jobs in work.items():
        paid = sum(job.result() for job in jobs)
        policy = second.get(f"/policies/{policy_id}")
        settled = {"event_id": week, "loss_cents": 1_200_000, "deductible_cents": 100_000, "payable_cents": 1_100_000}
        assert policy["settlements"] == [settled] and policy["paid_cents"] == paid, policy

        # Each adjustment begins where the last one ended.
        payable = 0
        for adjustment in first.get(f"/adjustments?policy_id={policy_id}")["items"]:
            assert adjustment["payable_before_cents"] == payable, adjustment
            payable = adjustment["payable_after_cents"]
        assert payable == 1_100_000
