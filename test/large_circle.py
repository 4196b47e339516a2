#!/usr/bin/env python3
# Runs a large circle through the built server, on the entries that are slowest to check and to
# judge. Every other change waits while a challenge is judged, so that has to end promptly.
import http.client
import json
import os
import random
import re
import subprocess
import time
import uuid
from concurrent.futures import ThreadPoolExecutor
from contextlib import closing, contextmanager
from datetime import datetime, timedelta, timezone
from itertools import chain, combinations, permutations, product

MEMBERS = 300
PASSWORD = "a-long-password"
LIMIT = 3  # seconds, which leaves room for a slow and busy machine


def post(export, cookie="", **arguments):
    headers = {"Content-Type": "application/json", "Cookie": cookie, "Idempotency-Key": str(uuid.uuid4())}
    with closing(http.client.HTTPConnection("127.0.0.1", int(os.environ["PORT"]), timeout=60)) as connection:
        connection.request("POST", f"/_calls/{export}", json.dumps(arguments), headers)
        reply = connection.getresponse()
        body = json.loads(reply.read())
    assert reply.status == 200, (export, reply.status, body)
    return body, reply.getheader("set-cookie", "").split(";")[0]


def call(export, cookie, **arguments):
    return post(export, cookie, **arguments)[0]


def wait_for(find):
    deadline = time.monotonic() + 60
    while not (found := find()):
        assert time.monotonic() < deadline, "gave up waiting"
        time.sleep(0.02)
    return found


@contextmanager
def promptly(what):
    start = time.monotonic()
    yield
    seconds = time.monotonic() - start
    print(f"{seconds:.2f} s: {what}", flush=True)
    assert seconds < LIMIT, f"{what} took too long"


def mailed_code(email):
    with open("log") as log:
        found = re.search(f'to "{re.escape(email)}".*?mail: +(\\w+-\\w+-\\w+)\n', log.read(), re.DOTALL)
    return found and found[1]


def join(number):
    details = {"name": f"Member {number}", "email": f"m{number}@example.com", "password": PASSWORD}
    post("account/join", code=None, **details)
    return details


def confirm(details):
    return post("account/join", code=wait_for(lambda: mailed_code(details["email"])), **details)[1]


def network(points, links):
    pairs = {frozenset(link) for link in links}
    return {"rows": [[{low, high} in pairs for low in range(1, high)] for high in range(1, points + 1)]}


def pose(setter, forbidden, cap=None, patterns=()):
    closes_at = (datetime.now(timezone.utc) + timedelta(days=1)).strftime("%Y-%m-%dT%H:%M:%SZ")
    notice = {"title": "Ten points", "note": "", "closes_at": closes_at}
    drawn = [network(6, links) for links in patterns]
    terms = {"points": 10, "forbidden": forbidden, "bonus": 2, "cap": cap, "patterns": drawn}
    return call("setting/pose", setter, terms=terms, notice=notice)


def seal(member, challenge, links):
    seen = call("entries/mine", member, challenge_id=challenge)
    call("entries/seal", member, challenge_id=challenge, seen=seen, network=network(10, links))


def ring(*points):
    return list(zip(points, points[1:] + points[:1]))


def links_of(text):
    return [tuple(map(int, link.split("-"))) for link in text.split()]


def halves(first, second):
    return [first] * (MEMBERS // 2) + [second] * (MEMBERS // 2)


def with_the_same_degrees():
    """Many shapes that have no triangle, and a renumbered copy of each."""
    shuffler, entries = random.Random(1), []
    ends = [point for point, degree in enumerate([4, 4, 3, 3, 3, 3, 2, 2, 1, 1], 1) for _ in range(degree)]
    while len(entries) < MEMBERS:
        shuffler.shuffle(ends)
        links = list(zip(ends[::2], ends[1::2]))
        pairs = {frozenset(link) for link in links if link[0] != link[1]}
        if len(pairs) == len(links) and not any(a ^ b in pairs for a, b in combinations(pairs, 2)):
            entries += [links, [(11 - a, 11 - b) for a, b in links]]
    return entries


def count_shapes(networks):
    """For points that have those degrees, by trying every renumbering that keeps them."""
    equals = [(1, 2), (3, 4, 5, 6), (7, 8), (9, 10)]
    orders = [[0, *chain(*parts)] for parts in product(*map(permutations, equals))]

    def renumbered(links, order):
        return sorted(sorted((order[a], order[b])) for a, b in links)

    return len({str(min(renumbered(links, order) for order in orders)) for links in networks})


def judge(setter, members, what, entries, forbidden):
    challenge, other = pose(setter, [forbidden]), pose(setter, [4])
    for member, links in zip(members, entries):
        seal(member, challenge, links)

    notice = call("challenges/one", setter, id=challenge)["notice"]
    with promptly(f"judging {what}, and sealing an entry elsewhere"):
        call("setting/close_now", setter, id=challenge, seen=notice)
        seal(members[0], other, [(1, 2)])
        placings = wait_for(lambda: call("results/of_challenge", setter, id=challenge))
    assert len(placings) == MEMBERS and not any(placing["has_bonus"] for placing in placings)
    return len({placing["shape"] for placing in placings})


def play():
    admin = post("account/sign_in", email="admin@example.com", password=PASSWORD)[1]
    with ThreadPoolExecutor(2) as pool:
        members = list(pool.map(confirm, list(pool.map(join, range(MEMBERS)))))

    # Spare points can be renumbered in many ways, all of which a search might try.
    sparse = halves([(1, 2)], [(7, 8), (9, 10)])
    assert judge(admin, members, "one link against two", sparse, forbidden=4) == 2
    look_alikes = halves(ring(5, 6, 7, 8, 9, 10), ring(5, 6, 7) + ring(8, 9, 10))
    assert judge(admin, members, "a hexagon against two triangles", look_alikes, forbidden=4) == 2

    # Leaves look alike until their hubs are reached, so even a search that succeeds can be long.
    first = links_of("1-10 2-10 3-10 4-10 5-10 6-10 7-10 8-9 9-10")
    second = links_of("1-9 2-10 3-10 4-10 5-10 6-10 7-10 8-10 9-10")
    assert judge(admin, members, "a broom", [first] + [second] * (MEMBERS - 1), forbidden=4) == 1

    # A computer search for the pair with the longest search found these two.
    first = links_of("1-2 1-4 2-4 3-4 3-6 4-5 4-6 4-7 4-8 4-10 5-7 8-9 9-10")
    second = links_of("1-7 1-10 2-5 2-10 3-6 3-10 4-9 4-10 5-10 6-10 7-8 8-10 9-10")
    assert judge(admin, members, "a windmill", [first] + [second] * (MEMBERS - 1), forbidden=5) == 1

    varied = with_the_same_degrees()
    shapes = count_shapes(varied[::2])
    assert judge(admin, members, f"{shapes} shapes with the same degrees", varied, forbidden=3) == shapes

    # These have a great many paths, and none of them closes into a forbidden loop.
    with promptly("searching for a loop of 8"):
        seal(members[0], pose(admin, [8]), [*combinations(range(1, 8), 2), *combinations(range(7, 11), 2)])
    with promptly("searching for loops of 3, 5 and 7"):
        seal(members[0], pose(admin, [3, 5, 7]), [(a, b) for a in range(1, 6) for b in range(6, 11)])

    # A computer search found no slower pattern than the first, whose entry lacks just five links.
    all_six = list(combinations(range(1, 7), 2))
    wheel = ring(1, 2, 3, 4, 5) + [(rim, 6) for rim in range(1, 6)]
    link_and_four = [(1, 2), *combinations(range(3, 7), 2)]
    for patterns, stride in [([all_six], 5), ([wheel, link_and_four, all_six], 3)]:
        challenge = pose(admin, [], cap=8, patterns=patterns)
        links = [(a, b) for a, b in combinations(range(1, 11), 2) if (b - a) % stride]
        with promptly(f"30 searches of {len(links)} links for patterns of six"):
            for member in members[:30]:
                seal(member, challenge, links)

    with promptly("the first screen and the standings"):
        assert len(call("challenges/list", members[0])) == 14
        assert len(call("results/winners", members[0])) == 5
        assert len(call("standings/of_year", members[0], year=None)) == MEMBERS

    standings = call("standings/of_year", members[0], year=None)
    with promptly("the standings of each year"):
        assert call("standings/zone_name", members[0]) == "America/New_York"
        years = call("standings/years", members[0])
        by_year = [row for year in years for row in call("standings/of_year", members[0], year=year)]
        assert sum(row["score"] for row in by_year) == sum(row["score"] for row in standings)

    with promptly("the screens of 30 members"):
        for standing in standings[::10]:
            entries = call("portfolios/of_member", admin, member_id=standing["member_id"])["lines"]
            assert len(entries) == 5 and sum(entry["outcome"]["score"] for entry in entries) == standing["score"]


settings = {"DATA": "data", "SMTP": "log", "ADMIN_EMAIL": "admin@example.com", "ADMIN_PASSWORD": PASSWORD}
settings["TIME_ZONE"] = "America/New_York"
with open("log", "w") as log:
    server = subprocess.Popen([os.environ["PROGRAM"]], env=os.environ | settings, stdout=subprocess.PIPE, stderr=log)
try:
    assert server.stdout.readline().startswith(b"ready"), "the server didn't start"
    play()
finally:
    server.kill()
    server.wait()
