#!/usr/bin/env python3
"""Fills the built server with a large nursery from several clients at once, and checks its plans
and deliveries.

SCALE multiplies the sites and the batches.
"""
import collections
import datetime
import http.client
import json
import os
import random
import subprocess
import threading
import time
import urllib.parse
from concurrent.futures import ThreadPoolExecutor

SCALE = int(os.environ.get("SCALE", "1"))
SPECIES, SOURCES_EACH, SITES, BATCHES, BENCH_TRAYS = 20, 8, 200 * SCALE, 400 * SCALE, 4000 * SCALE
TOKEN = "a token that is only for this test"
TODAY = datetime.datetime.now(datetime.timezone.utc).date()
rng = random.Random(1)
local = threading.local()


def day(offset):
    return str(TODAY + datetime.timedelta(days=offset))


def call(method, path, body=None):
    if not hasattr(local, "connection"):
        local.connection = http.client.HTTPConnection("127.0.0.1", int(os.environ["PORT"]), timeout=60)
    headers = {"authorization": f"Bearer {TOKEN}", "content-type": "application/json"}
    local.connection.request(method, path, body and json.dumps(body), headers)
    reply = local.connection.getresponse()
    text = reply.read()
    assert reply.status < 300, (method, path, reply.status, text)
    return text


def add(path, **body):
    return json.loads(call("POST", path, body))


def timed_get(path):
    start = time.monotonic()
    text = call("GET", path)
    print(f"{path}: {len(text)} bytes in {time.monotonic() - start:.2f} s")
    return json.loads(text)


def wait_for_server():
    for _ in range(300):
        try:
            return call("GET", "/healthz")
        except (OSError, AssertionError):
            del local.connection
            time.sleep(0.2)
    raise SystemExit("the server didn't start")


def add_sources():
    sources = {}
    for n in range(SPECIES):
        species = add(
            "/species", name=f"species {n}", seeds_per_tray=200,
            days={"germination": 20, "trays": 40, "bags": rng.randrange(90, 300)},
            survival_percent={"germination": 70, "trays": 90, "bags": 85})
        for origin in range(SOURCES_EACH):
            low = rng.randrange(1600, 2900)
            source = add(
                "/sources", species_id=species["id"], origin=f"origin {origin}",
                elevation_m={"min": low, "max": low + 600})
            add("/collections", source_id=source["id"], collected_on=day(-3000), seeds=40_000 * SCALE)
            sources[source["id"]] = source
    return sources


def raise_batch(source_id, age):
    batch = add("/batches", source_id=source_id, sown_on=day(-age), trays=10, seeds=2000)
    entries = [
        (20, {"kind": "sprouted", "count": 1400}),
        (59, {"kind": "died", "place": "trays", "count": 100}),
        (60, {"kind": "bagged", "count": 1300}),
    ] + [(70 + 30 * n, {"kind": "sampled", "place": "bags", "count": 100, "alive": 98 - n}) for n in range(8)]
    for after, entry in entries:
        if after <= age:
            add(f"/batches/{batch['id']}/entries", date=day(after - age), **entry)


def check_plan(plan, sources, held):
    for site in plan["sites"]:
        for need in site["needs"]:
            assert need["dispatched"] == held.get((site["id"], need["species_id"]), 0)
            wanted = max(need["plants"] - need["dispatched"], 0)
            assert need["from_stock"] + need["from_sowings"] + need["uncovered"] == wanted
            for allocation in need["allocations"]:
                source = sources[allocation["source_id"]]
                assert source["species_id"] == need["species_id"]
                assert source["elevation_m"]["min"] <= site["elevation_m"] <= source["elevation_m"]["max"]
    assert plan["sowings"]
    for sowing in plan["sowings"]:
        assert plan["as_of"] <= sowing["sow_on"] and sowing["ready_on"] < plan["planting"]["ends"]


def all_items(path):
    page = json.loads(call("GET", path))
    yield from page["items"]
    while page.get("next"):
        page = json.loads(call("GET", f"{path}?after={urllib.parse.quote(page['next'])}"))
        yield from page["items"]


def check_seed(sowings):
    sown = collections.Counter()
    for sowing in sowings:
        sown[sowing["source_id"]] += sowing["seeds"]
    left = {stock["source_id"]: stock["left"] for stock in all_items("/seed")}
    assert all(seeds <= left[source_id] for source_id, seeds in sown.items())


def check_stock(seasons, plans):
    promised = collections.Counter()
    for season, plan in zip(seasons, plans):
        for site in plan["sites"]:
            for need in site["needs"]:
                for allocation in need["allocations"]:
                    promised[allocation["source_id"]] += allocation["from_stock"]
        for source in json.loads(call("GET", f"/seasons/{season['id']}/projection"))["sources"]:
            assert promised[source["source_id"]] <= source["ready_before_end"]


def check_benches(sowings):
    used = collections.Counter()
    for batch in all_items("/batches"):
        sown = datetime.date.fromisoformat(batch["sown_on"]).toordinal()
        if not batch["tally"]["in_bags"]:
            used.update({on: batch["trays"] for on in range(TODAY.toordinal(), sown + 61)})
    for sowing in sowings:
        first, last = (datetime.date.fromisoformat(sowing[key]).toordinal() for key in ("sow_on", "bag_on"))
        used.update({on: sowing["trays"] for on in range(first, last + 1)})
    assert max(used.values()) <= BENCH_TRAYS


def check_deliveries(reply, plan, crew):
    by_day, by_need, by_origin = (collections.Counter() for _ in range(3))
    ready_on = {(sowing["source_id"], sowing["sow_on"]): sowing["ready_on"] for sowing in plan["sowings"]}
    for line in reply["deliveries"]:
        need, source_id = (line["site_id"], line["species_id"]), line["source_id"]
        by_day[line["date"]] += line["plants"]
        by_need[need] += line["plants"]
        by_origin[need, source_id, "from_stock" if "batch_id" in line else "from_sowings"] += line["plants"]
        assert "batch_id" in line or ready_on[source_id, line["sow_on"]] <= line["date"]
    for date, plants in by_day.items():
        assert plan["planting"]["starts"] <= date <= plan["planting"]["ends"]
        assert date not in crew["days_off"] and plants <= crew["plants_per_day"]
    for left in reply["unplanted"]:
        by_need[left["site_id"], left["species_id"]] += left["plants"]

    covered, named = collections.Counter(), collections.Counter()
    for site in plan["sites"]:
        for need in site["needs"]:
            for allocation in need["allocations"]:
                for basis in ("from_stock", "from_sowings"):
                    covered[site["id"], need["species_id"]] += allocation[basis]
                    named[(site["id"], need["species_id"]), allocation["source_id"], basis] = allocation[basis]
    assert by_need == covered and all(plants <= named[key] for key, plants in by_origin.items())


def check_crew(season, plan):
    """Tries the smallest crew there is, and then those on either side of the one that's needed."""
    path, days_off = f"/seasons/{season['id']}", [day(offset) for offset in range(1, 3652, 7)]

    def deliveries_by(plants_per_day):
        crew = {"plants_per_day": plants_per_day, "days_off": days_off}
        call("PUT", f"{path}/crew", crew)
        reply = timed_get(f"{path}/deliveries")
        check_deliveries(reply, plan, crew)
        return reply

    needed = deliveries_by(1)["plants_per_day_needed"]
    assert deliveries_by(needed - 1)["unplanted"] and not deliveries_by(needed)["unplanted"]


def pass_along(batch, season, stops):
    """Dispatches a plant for each stop to the first. Each keeps one, and forwards the rest."""
    path, shared = f"/batches/{batch['id']}/entries", {"date": day(0), "season_id": season["id"]}
    add(path, kind="dispatched", count=len(stops), site_id=stops[0], **shared)
    for at in range(1, len(stops)):
        add(path, kind="forwarded", count=len(stops) - at, from_site_id=stops[at - 1], to_site_id=stops[at], **shared)


def check_forwarding(season, sources, sites):
    """The first batch goes to every site that suits it, and each of the others to three."""
    held, journeys = collections.Counter(), []
    for batch in all_items("/batches"):
        if batch["tally"]["in_bags"]:
            source = sources[batch["source_id"]]
            low, high = source["elevation_m"]["min"], source["elevation_m"]["max"]
            suited = [site["id"] for site in sites if low <= site["elevation_m"] <= high]
            stops = rng.sample(suited, 3) if journeys else suited[:batch["tally"]["in_bags"]]
            held.update((site_id, source["species_id"]) for site_id in stops)
            journeys.append((batch, season, stops))
    with ThreadPoolExecutor(4) as pool:
        list(pool.map(lambda journey: pass_along(*journey), journeys))

    del local.connection
    plan = timed_get(f"/seasons/{season['id']}/plan")
    check_plan(plan, sources, held)
    check_crew(season, plan)


def main():
    wait_for_server()
    call("PUT", "/benches", {"trays": BENCH_TRAYS})
    sources = add_sources()
    sites = [add("/sites", name=f"site {n}", elevation_m=rng.randrange(1600, 3500)) for n in range(SITES)]

    # The last is as far ahead as a season can be.
    seasons = [
        add("/seasons", name=f"rains {ends}", planting={"starts": day(ends - 60), "ends": day(ends)})
        for ends in (260, 625, 3652)
    ]
    needs = [
        (f"/seasons/{season['id']}/sites/{site['id']}/needs/{species}",
         {"plants": rng.randrange(200, 2000), "priority": rng.randrange(1, 6)})
        for season in seasons for site in sites for species in rng.sample(range(1, SPECIES + 1), 4)
    ]
    batches = [(rng.choice(list(sources)), rng.randrange(1, 400)) for _ in range(BATCHES)]
    with ThreadPoolExecutor(4) as pool:
        list(pool.map(lambda need: call("PUT", *need), needs))
        list(pool.map(lambda batch: raise_batch(*batch), batches))

    del local.connection  # It may have been closed while it was idle.
    for batch in timed_get("/batches")["items"]:
        tally = batch["tally"]
        assert tally.pop("sprouted") == sum(tally.values())
    assert len(timed_get("/losses")["sources"]) == len(sources)
    assert len(timed_get(f"/seasons/{seasons[0]['id']}/projection")["sources"]) == len(sources)

    plans = [timed_get(f"/seasons/{season['id']}/plan") for season in seasons]
    for plan in plans:
        check_plan(plan, sources, {})
    sowings = [sowing for plan in plans for sowing in plan["sowings"]]
    check_benches(sowings)
    check_seed(sowings)
    check_stock(seasons, plans)
    for season, plan in zip(seasons, plans):
        check_crew(season, plan)

    # The longest season there can be has the most working days.
    call("PATCH", f"/seasons/{seasons[-1]['id']}", {"planting": {"starts": day(0)}})
    check_crew(seasons[-1], timed_get(f"/seasons/{seasons[-1]['id']}/plan"))

    check_forwarding(seasons[0], sources, sites)

    # Short benches take the most work, since the plan then chooses its seed again.
    call("PUT", "/benches", {"trays": BENCH_TRAYS // 40})
    plan = timed_get(f"/seasons/{seasons[1]['id']}/plan")
    check_plan(plan, sources, {})
    assert any(need.get("obstacle") == "no_bench_space" for site in plan["sites"] for need in site["needs"])
    check_crew(seasons[1], plan)


with open("server.log", "w") as log:
    settings = dict(os.environ, ADMIN_TOKEN=TOKEN, TIME_ZONE="UTC")
    server = subprocess.Popen([os.environ["PROGRAM"]], env=settings, stdout=log, stderr=log)
    try:
        main()
    finally:
        server.terminate()
        server.wait(30)
