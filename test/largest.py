#!/usr/bin/env python3
"""Runs the built server on real sockets and files, at the largest sizes that its limits allow."""
import http.client
import json
import os
import shutil
import subprocess
import time
from concurrent.futures import ThreadPoolExecutor

PASSWORD = "a long password"
slowest = {}


def start(**more):
    settings = {**os.environ, "OPERATOR_NAME": "olga", "OPERATOR_PASSWORD": PASSWORD, **more}
    with open("server.log", "a") as log:
        server = subprocess.Popen([os.environ["PROGRAM"]], env=settings, stdout=subprocess.PIPE, stderr=log)
    assert server.stdout.readline(), "the server didn't start"
    return server


def call(token, method, path, body=None, status=200):
    connection = http.client.HTTPConnection("127.0.0.1", int(os.environ["PORT"]), timeout=60)
    headers = {"content-type": "application/json"}
    if token:
        headers["authorization"] = f"Bearer {token}"
    text = json.dumps(body, separators=(",", ":")) if isinstance(body, dict) else body
    began = time.monotonic()
    connection.request(method, path, text, headers)
    response = connection.getresponse()
    reply = response.read()
    connection.close()
    route = method + " " + "/".join(":id" if len(part) == 32 else part for part in path.split("/"))
    slowest[route] = max(slowest.get(route, 0), time.monotonic() - began)
    assert response.status == status, (route, response.status, reply[:300])
    return json.loads(reply) if reply else None


def largest_tree(done, prefix="", group=0):
    """500 stages with the longest names and counts, most of them at the eighth level.

    The earlier groups are just called done, so the job keeps their stages: 1,994 by the fourth.
    """
    total = 2**53 - 1
    stages = [
        {"name": f"{prefix}{i}".ljust(100, "x"), "state": "running", "done": total // 4 * done, "total": total}
        for i in range(493 - group)
    ]
    for _ in range(7):
        stages = [{"name": str(group) * 100, "state": "running", "stages": stages}]
    return [{"name": str(earlier) * 100, "state": "done"} for earlier in range(group)] + stages


def claim(worker, kind):
    return call(worker, "POST", "/work/claim", {"kinds": [kind] + [f"other{i}" for i in range(99)]})


def report(worker, job, sequence, stages, status=200):
    body = {"attempt": 1, "sequence": sequence, "stages": stages}
    return call(worker, "POST", f"/work/{job}/reports", body, status)


def finish(worker, job):
    body = {"attempt": 1, "outcome": "succeeded", "message": "m" * 4000}
    call(worker, "POST", f"/work/{job}/finish", body, 204)


def release(worker, job, attempt=1):
    call(worker, "POST", f"/work/{job}/release", {"attempt": attempt}, 204)


def check_largest_trees(owner, worker):
    """Fills a kind's history with them, and returns a job that's on its last group."""
    for run in range(22):
        call(owner, "POST", "/jobs", {"kind": "wide"}, 201)
        job = claim(worker, "wide")["id"]
        for sequence in range(8):
            group, done = sequence // 2, sequence % 2 + 1
            receipt = report(worker, job, sequence + 1, largest_tree(done, f"{run}-" if run < 5 else "", group))
            if (run, sequence) == (0, 1):
                assert receipt["percent"] == 50, receipt
        if run < 21:
            finish(worker, job)

    seen = call(owner, "GET", f"/jobs/{job}")
    assert len(seen["stages"]) == 1994 and seen["estimate"]["runs"] == 20, seen["estimate"]
    report(worker, job, 9, largest_tree(3) + [{"name": "one more", "state": "waiting"}], 400)
    report(worker, job, 9, largest_tree(1, group=4), 400)
    deep = '{"name":"a","state":"running","stages":[' * 5000 + "]}" * 5000
    call(worker, "POST", f"/work/{job}/reports", '{"attempt":1,"sequence":3,"stages":[%s]}' % deep, 400)

    # Each running job in a list is set beside the whole history.
    for _ in range(200):
        call(owner, "POST", "/jobs", {"kind": "wide"}, 201)
        claim(worker, "wide")
    assert [each["status"] for each in call(owner, "GET", "/jobs?limit=200")["jobs"]] == ["running"] * 200
    return job


def check_sizes(owner, worker):
    """Fills every band of a kind, and the largest band with the largest trees, all of other sizes."""
    largest = 999_999_999_999

    def begin(size):
        call(owner, "POST", "/jobs", {"kind": "sized", "size": size}, 201)
        return claim(worker, "sized")["id"]

    def without_totals(stages):
        """Then both the time and the items of each stage are fitted to the sizes."""
        return [{**stage, "total": None, "stages": without_totals(stage.get("stages", []))} for stage in stages]

    for size in [None] + [10**digits for digits in range(12)]:
        for _ in range(20):
            finish(worker, begin(size))

    for run in reversed(range(21)):
        job = begin(largest - run * 40_000_000_000)
        for group in range(4):
            report(worker, job, group + 1, without_totals(largest_tree(4 - run // 7, group=group)))
        if run > 0:
            finish(worker, job)

    seen = call(owner, "GET", f"/jobs/{job}")
    assert len(seen["stages"]) == 1994 and seen["estimate"]["runs"] == 20, seen["estimate"]
    assert call(worker, "GET", f"/accuracy/sized?size={largest}")["runs"] == 40

    for i in range(200):
        call(owner, "POST", "/jobs", {"kind": "sized", "size": largest - i}, 201)
    assert all(each["expected_seconds"] > 0 for each in call(owner, "GET", "/jobs?limit=200")["jobs"])
    for _ in range(200):
        report(worker, claim(worker, "sized")["id"], 1, [{"name": "0" * 100, "state": "running"}])
    assert [each["status"] for each in call(owner, "GET", "/jobs?limit=200")["jobs"]] == ["running"] * 200

    # The job with the largest tree is handed back, over and over.
    for attempt in range(1, 201):
        release(worker, job, attempt)
        claimed = claim(worker, "sized")
        assert (claimed["id"], claimed["attempt"]) == (job, attempt + 1), claimed
    again = call(owner, "GET", f"/jobs/{job}")
    assert again["stages"] == [] and again["percent"] == seen["percent"], again


def check_most_jobs(worker):
    """One owner's 1,000 jobs are done by 16 workers at once, and fill a kind's reviews."""
    owner = call(None, "POST", "/join", {"name": "bo", "password": PASSWORD})["token"]
    new_job = {"kind": "many", "input": "i" * 16_382}

    def work(_):
        claimed = claim(worker, "many")
        assert claimed["input"] == new_job["input"]
        for tenth in range(10):
            report(worker, claimed["id"], tenth + 1, [{"name": "rows", "state": "running", "done": tenth, "total": 10}])
        finish(worker, claimed["id"])
        return claimed["id"]

    with ThreadPoolExecutor(16) as pool:
        created = list(pool.map(lambda _: call(owner, "POST", "/jobs", new_job, 201)["id"], range(1000)))
        call(owner, "POST", "/jobs", new_job, 409)
        assert sorted(pool.map(work, range(1000))) == sorted(created)

    assert all(job["percent"] == 100 for job in call(owner, "GET", "/jobs?limit=200")["jobs"])
    call(owner, "DELETE", f"/jobs/{created[0]}", status=204)
    call(owner, "POST", "/jobs", new_job, 201)
    work(0)
    assert call(worker, "GET", "/accuracy/many")["runs"] == 1000
    assert len(call(worker, "GET", "/accuracy/many/runs?limit=200")["runs"]) == 200
    call(owner, "DELETE", "/me", {"password": PASSWORD}, 204)


def check_full_room(worker):
    """Five accounts try to queue 80 MB on a server of 128 MB, and running jobs can still be released or finished."""
    for _ in range(21):
        call(worker, "POST", "/jobs", {"kind": "real"}, 201)
    running = [claim(worker, "real")["id"] for _ in range(21)]

    junk = {"kind": "junk", "input": "i" * 15_998}
    fitting = ((128 << 20) // 4 - 21 * 2000) // 18_000
    owners = [call(None, "POST", "/join", {"name": f"junk{i}", "password": PASSWORD})["token"] for i in range(5)]
    for account, owner in enumerate(owners):
        for sent in range(account * 1000, account * 1000 + 1000):
            if sent < fitting:
                call(owner, "POST", "/jobs", junk, 201)
            else:
                assert call(owner, "POST", "/jobs", junk, 507)["error"] == "full"

    # An owner who has 1,000 jobs is told that, and not that the room is full.
    too_many = {"error": "conflict", "message": "You have 1,000 jobs. Delete some that have ended."}
    assert call(owners[0], "POST", "/jobs", junk, 409) == too_many

    release(worker, running.pop())
    for job in running:
        report(worker, job, 1, [{"name": f"stage {i}", "state": "running"} for i in range(50)])
        finish(worker, job)


server = start()
try:
    olga = call(None, "POST", "/login", {"name": "olga", "password": PASSWORD})["token"]
    ann = call(None, "POST", "/join", {"name": "ann", "password": PASSWORD})["token"]
    running = check_largest_trees(ann, olga)
    percent = call(ann, "GET", f"/jobs/{running}")["percent"]
    check_sizes(ann, olga)
    check_most_jobs(olga)

    server.kill()
    server.wait()
    server = start()
    assert report(olga, running, 1, largest_tree(1)) == {"applied": False, "sequence": 8, "percent": percent}
    assert len(call(ann, "POST", f"/jobs/{running}/cancel")["stages"]) == 1994
    call(ann, "DELETE", f"/jobs/{running}", status=204)

    server.terminate()
    assert server.wait(30) == 0, "the server didn't stop cleanly"
finally:
    server.kill()

shutil.rmtree(os.environ.get("DATA", "data"))
server = start(STET_MEMORY="128M")
try:
    # The store lets an operator's changes through when memory is short, so this takes a worker.
    olga = call(None, "POST", "/login", {"name": "olga", "password": PASSWORD})["token"]
    will = call(None, "POST", "/join", {"name": "will", "password": PASSWORD})["token"]
    call(olga, "PUT", "/members/will/role", {"role": "worker"}, 204)
    check_full_room(will)
finally:
    server.kill()

for route, seconds in sorted(slowest.items()):
    print(f"{seconds * 1000:6.0f} ms  {route}")
