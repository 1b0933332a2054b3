#!/usr/bin/env python3
"""Runs the built server at its limits, and then kills it to see that everything was saved.

A busy game is in a bundle with 49 games that have 5,000 prices each, under 100 seasons and the
longest lookback period. Filling the busy game takes a request for each price and sale, so it has a
tenth of its quota here, and slow/largest.sh gives it all. Then 100 other seasons each have
their own waits, and a bundle of 50 games is sold in 5,000 regions.
"""
import datetime
import http.client
import itertools
import json
import os
import string
import subprocess
import time

LARGEST_AMOUNT = 10**12
PRICES = int(os.environ.get("BUSY_PRICES", 500))
SALES = PRICES // 5
TODAY = datetime.datetime.now(datetime.timezone.utc).date()
slowest = {}


def day(offset):
    """A date that's still to come, even if midnight passes during the run."""
    return str(TODAY + datetime.timedelta(days=2 + offset))


def start():
    global connection
    settings = {**os.environ, "ADMIN_NAME": "staff", "ADMIN_PASSWORD": "a long password"}
    with open("server.log", "a") as log:
        server = subprocess.Popen([os.environ["PROGRAM"]], env=settings, stdout=subprocess.PIPE, stderr=log)
    assert server.stdout.readline(), "the server didn't start"
    connection = http.client.HTTPConnection("127.0.0.1", int(os.environ["PORT"]), timeout=60)
    return server


def call(token, method, route, *values, body=None, status=200):
    headers = {"content-type": "application/json"}
    if token:
        headers["authorization"] = f"Bearer {token}"
    text = None if body is None else json.dumps(body, separators=(",", ":"))
    began = time.monotonic()
    connection.request(method, route.format(*values), text, headers)
    reply = connection.getresponse()
    data = reply.read()
    name = f"{method} {route}"
    slowest[name] = max(slowest.get(name, 0), time.monotonic() - began)
    assert reply.status == status, (name, values, reply.status, data[:300])
    return json.loads(data) if data else None


def log_in_staff():
    return call(None, "POST", "/login", body={"name": "staff", "password": "a long password"})["token"]


def set_policy(regions):
    staff = log_in_staff()
    call(staff, "PUT", "/waiting-periods", body={"after_launch": 0, "after_increase": 1, "after_discount": 1})
    call(staff, "PUT", "/longest-sale", body={"days": 3650})
    call(staff, "DELETE", "/me", status=409)
    for region in regions:
        call(staff, "PUT", "/regions/{}", region, body={"currency": "USD", "lookback_days": 730})
    for i in range(100):
        season = {"name": "s" * 200, "first_day": day(50 * i), "last_day": day(50 * i + 5000)}
        call(staff, "POST", "/seasons", body=season, status=201)


def add_game(ann, prices):
    game = {"title": "t" * 200, "launch_day": day(0), "prices": prices}
    return call(ann, "POST", "/games", body=game, status=201)["id"]


def sale(offset):
    return {"first_day": day(offset), "last_day": day(offset), "percent": 50}


def extend(ann, kind, product, first, last, status=200):
    route = f"/{kind}/{{}}/sales/{{}}"
    return call(ann, "PUT", route, product, day(first), body={"last_day": day(last)}, status=status)


def check_extensions(ann, busy, bundle, home):
    """Makes the bundle's sale as long as one can be, and leaves the busy game's as they were."""
    assert extend(ann, "bundles", bundle, PRICES, PRICES + 9000, status=409)["error"] == "too_long"
    extend(ann, "bundles", bundle, PRICES, PRICES + 3649)
    assert call(ann, "GET", "/bundles/{}/sales", bundle)["sales"][0]["last_day"] == day(PRICES + 3649)

    assert extend(ann, "games", busy, 0, 5000, status=409)["cause"] == "price_change"
    call(ann, "DELETE", "/games/{}/prices/{}/{}", busy, home, day(1))
    extend(ann, "games", busy, 0, 1)
    call(ann, "DELETE", "/games/{}/sales/{}", busy, day(0))
    call(ann, "POST", "/games/{}/sales", busy, body=sale(0))
    call(ann, "PUT", "/games/{}/prices/{}/{}", busy, home, day(1), body={"amount": LARGEST_AMOUNT - 1})


def check_earlier_launch(ann, regions):
    """Only the last of a full game's regions has a price that's in the way."""
    game = add_game(ann, dict.fromkeys(regions[:-1], 100))
    call(ann, "PUT", "/games/{}/launch", game, body={"day": day(2)})
    call(ann, "PUT", "/games/{}/prices/{}/{}", game, regions[-1], day(1), body={"amount": 100})
    refused = call(ann, "PUT", "/games/{}/launch", game, body={"day": day(0)}, status=409)
    assert refused["error"] == "launch_price" and f"{regions[-1]} on {day(1)}" in refused["message"]
    call(ann, "PUT", "/games/{}/launch", game, body={"day": day(1)})


def fill(ann, regions):
    home = regions[0]
    busy = add_game(ann, {home: LARGEST_AMOUNT})
    others = [add_game(ann, dict.fromkeys(regions, 100)) for _ in range(49)]
    bundle = call(ann, "POST", "/bundles", body={"title": "All", "games": [busy] + others}, status=201)["id"]

    for i in range(1, PRICES):
        call(ann, "PUT", "/games/{}/prices/{}/{}", busy, home, day(i), body={"amount": LARGEST_AMOUNT - i})
    call(ann, "PUT", "/games/{}/prices/{}/{}", others[0], home, day(1), body={"amount": 1}, status=409)
    for i in range(SALES - 1):
        call(ann, "POST", "/games/{}/sales", busy, body=sale(5 * i))
    endless = {**sale(PRICES), "last_day": "2999-12-31"}
    assert call(ann, "POST", "/bundles/{}/sales", bundle, body=endless, status=409)["error"] == "too_long"
    call(ann, "POST", "/bundles/{}/sales", bundle, body=sale(PRICES))
    if SALES == 1000:
        call(ann, "POST", "/games/{}/sales", busy, body=sale(6000), status=409)

    call(ann, "DELETE", "/games/{}/prices/{}/{}", busy, home, day(2))
    call(ann, "PUT", "/games/{}/prices/{}/{}", busy, home, day(2), body={"amount": LARGEST_AMOUNT - 2})
    call(ann, "PUT", "/games/{}/launch", busy, body={"day": day(0)})
    dearest = {"amount": LARGEST_AMOUNT}
    rise = call(ann, "PUT", "/games/{}/prices/{}/{}", busy, home, day(PRICES), body=dearest, status=409)
    assert rise["message"].endswith(f"so no discount may begin until {day(PRICES + 1)}"), rise
    check_earlier_launch(ann, regions)
    check_extensions(ann, busy, bundle, home)
    call(ann, "DELETE", "/bundles/{}/sales/{}", bundle, day(PRICES))
    call(ann, "POST", "/bundles/{}/sales", bundle, body=sale(PRICES))
    return busy, bundle


def check(ann, busy, bundle, home):
    assert len(call(ann, "GET", "/games/{}", busy)["sales"]) == SALES
    assert len(call(ann, "GET", "/games/{}/timeline/{}", busy, home)["periods"]) == PRICES
    assert len(call(ann, "GET", "/games/{}/planned-changes", busy)["changes"]) == PRICES
    assert len(call(ann, "GET", "/games/{}/eligibility", busy)["seasons"]) == 100
    assert call(ann, "GET", "/bundles/{}/eligibility", bundle)["windows"][-1]["first_day"] == day(PRICES + 2)
    call(None, "GET", "/store/{}/bundles/{}", home, bundle, status=404)

    offer = call(ann, "GET", "/bundles/{}/offers/{}?day={}", bundle, home, day(PRICES))
    assert offer["price"] == (LARGEST_AMOUNT - (PRICES - 1) + 4900) // 2, offer
    assert offer["lowest_recent_price"] == (LARGEST_AMOUNT - (PRICES - 10)) // 2 + 4900, offer


def check_growth(ann, regions):
    """Other writers wait for a change, so it mustn't take time for each pair of a price and a sale."""
    priced, both = (add_game(ann, dict.fromkeys(regions, 100)) for _ in range(2))
    booked = add_game(ann, {regions[0]: 100})
    pair = call(ann, "POST", "/bundles", body={"title": "Two", "games": [booked, both]}, status=201)["id"]
    for i in range(999):
        call(ann, "POST", "/bundles/{}/sales", pair, body=sale(2 * i))

    # The quickest of many tries, taken in turn, is hardly affected by whatever else is running.
    seconds = dict.fromkeys([priced, booked, both], float("inf"))
    for game in list(seconds) * 50:
        began = time.monotonic()
        call(ann, "POST", "/games/{}/sales", game, body=sale(2000))
        call(ann, "DELETE", "/games/{}/sales/{}", game, day(2000))
        seconds[game] = min(seconds[game], time.monotonic() - began)

    ratio = seconds[both] / (seconds[priced] + seconds[booked])
    print(f"Prices and sales take {ratio:.1f} times as long in one game as in two.")
    assert ratio < 1.5


def check_season_waits(ann, busy, regions):
    """The store's waits reach across all 100 seasons, so only their own let a sale in."""
    staff = log_in_staff()
    for season in call(None, "GET", "/seasons")["seasons"]:
        call(staff, "DELETE", "/seasons/{}", season["id"], status=204)
    kinds = ["after_launch", "after_increase", "after_discount"]
    call(staff, "PUT", "/waiting-periods", body=dict.fromkeys(kinds, 3650))
    spans = [{"first_day": day(30 * i), "last_day": day(30 * i + 9)} for i in range(1, 101)]
    for span in spans:
        season = call(staff, "POST", "/seasons", body={"name": "s" * 200, **span}, status=201)["id"]
        call(staff, "DELETE", "/seasons/{}/waiting-periods", season, status=204)
        call(staff, "PUT", "/seasons/{}/waiting-periods", season, body=dict.fromkeys(kinds, 0))

    games = [add_game(ann, dict.fromkeys(regions, 100)) for _ in range(50)]
    bundle = call(ann, "POST", "/bundles", body={"title": "Wide", "games": games}, status=201)["id"]
    assert call(ann, "POST", "/bundles/{}/sales", bundle, body=sale(30)) == {"locked_out_of": []}
    assert extend(ann, "bundles", bundle, 30, 40, status=409)["cause"] == "launch"
    assert extend(ann, "bundles", bundle, 30, 39) == {"locked_out_of": []}
    told = call(ann, "GET", "/bundles/{}/eligibility", bundle)
    assert told["windows"][:-1] == spans[1:]

    # The first season's sale is in the lookback period of the next 24.
    for season, percent in zip(told["seasons"], [1] + [51] * 24 + [1] * 75, strict=True):
        assert season["percent_for_saving"] == dict.fromkeys(regions, percent), season["first_day"]

    assert len(call(ann, "GET", "/games/{}/eligibility", busy)["seasons"]) == 100
    assert len(call(ann, "GET", "/games/{}/planned-changes", busy)["changes"]) == PRICES


def main():
    codes = itertools.product(string.ascii_lowercase, repeat=3)
    regions = ["".join(letters) for letters in itertools.islice(codes, 5000)]
    server = start()
    try:
        set_policy(regions)
        ann = call(None, "POST", "/join", body={"name": "ann", "password": "a long password"})["token"]
        busy, bundle = fill(ann, regions)
        check(ann, busy, bundle, regions[0])
        check_growth(ann, regions)

        server.kill()
        server.wait()
        server = start()
        check(ann, busy, bundle, regions[0])
        check_season_waits(ann, busy, regions)
        server.terminate()
        assert server.wait(30) == 0, "the server didn't stop cleanly"
    finally:
        server.kill()
        for name, seconds in slowest.items():
            print(f"{seconds * 1000:6.0f} ms  {name}")


main()
