#!/usr/bin/env python3
"""Sends the largest requests that the limits allow, and one more."""
from itertools import combinations

from service import event, march, running

MOST_CENTS = 100_000_000_000
AREAS = [f"{n:032}" for n in range(50_000)]


def expect_refusal(server, path, body, code):
    status, reply = server.call("POST", path, body)
    assert (status, reply.get("code")) == (409, code), (status, reply)


def preview_and_regroup(server, path, body):
    shown, result = server.post(f"{path}/preview", body), server.post(path, body)
    assert all(shown[name] == result[name] for name in ["claims", "changed_policies", "totals"])
    return result


with running() as server:
    adjuster_id = server.post("/accounts", {"name": "Ann", "role": "adjuster"})["id"]
    policy_id, property_id = server.add_home("HO-1", adjuster_id, AREAS[0])
    policy = f"/policies/{policy_id}"
    for n in range(499):
        server.post(f"{policy}/properties", {"address": f"{n} " + "🏠" * 196, "area": AREAS[n]})
    expect_refusal(server, f"{policy}/properties", {"address": "One more", "area": "N1"}, "too_many_properties")

    assert server.call("POST", "/events", event("Too wide", AREAS + ["N1"], 1, 9))[0] == 400
    wide = preview_and_regroup(server, "/events", event("Wide", AREAS, 1, 9))["new_events"][0]["id"]
    assert server.get(f"/events/{wide}")["areas"] == AREAS

    # Every claim looks like all of those before it, which is the most work to compare.
    loss = {"property_id": property_id, "loss_date": march(1), "damage": "roof", "amount_cents": MOST_CENTS}
    claims = [server.post(f"{policy}/claims", {**loss, "description": "🌩" * 2000})["id"] for _ in range(500)]
    expect_refusal(server, f"{policy}/claims", loss, "too_many_claims")
    assert len(server.get("/claims")["items"]) == 200
    assert server.get(f"/claims/{claims[-1]}")["possible_repeat_of"] == claims[:-1]
    assert server.post(f"/claims/{claims[-1]}/review", {"separate_from": claims[:-1]})["status"] == "counted"

    parts = [event(f"Part {n}", AREAS[n::100], 1, 9) for n in range(100)]
    choices = [{"between": pair, "choose": pair[0]} for pair in combinations([part["name"] for part in parts], 2)]
    assert server.call("POST", f"/events/{wide}/split", {"parts": parts, "choices": choices[:1001]})[0] == 400
    split = preview_and_regroup(server, f"/events/{wide}/split", {"parts": parts, "choices": choices[:1000]})
    merged = preview_and_regroup(server, "/events/merge", {"event_ids": [part["id"] for part in split["new_events"]], "name": "Wide"})
    assert merged["claims"] == {"refiled": 500, "waiting": 0, "flagged": 498}
    assert len(server.get(f"/regroupings/{merged['id']}/claims")["items"]) == 200
    assert server.get(policy)["payable_cents"] == 2 * MOST_CENTS - 100_000

    both = [merged["new_events"][0]["id"], server.post("/events", event("Other", ["N1"], 1, 9))["new_events"][0]["id"]]
    for path in ["/events/merge/preview", "/events/merge"]:
        expect_refusal(server, path, {"event_ids": both, "name": "Too wide"}, "too_many_areas")
