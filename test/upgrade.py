#!/usr/bin/env python3
# Opens data that the release before staffing wrote. In it, ann is briefed at Bridge. bo, who is
# only invited, stands at Finish and has a notice about its landmark. cy gave one wrong answer and
# then lost her post, and di has never had one.
import http.client
import json
import os
import subprocess
import tarfile

PASSWORD = "a-long-password"
connection = http.client.HTTPConnection("127.0.0.1", int(os.environ["PORT"]), timeout=30)
headers = {"content-type": "application/json"}


def call(name, **arguments):
    connection.request("POST", f"/_calls/{name}", json.dumps(arguments), headers)
    reply = connection.getresponse()
    body = reply.read()
    assert reply.status == 200, (name, reply.status, body)
    if cookies := reply.headers.get_all("set-cookie"):
        headers["cookie"] = "; ".join(cookie.split(";")[0] for cookie in cookies)
    return json.loads(body)


def person(name):
    return next(it for it in call("people/list") if it["name"] == name)


def move(name, to):
    posting = person(name)["posting"]
    assert call("postings/move", seen=posting, to=to, warned_about=posting.get("post_id")) is None


def notices(name):
    briefing = call("results/of_marshal", id=person(name)["id"])["briefing"]
    return [kind for notice in briefing["notices"] for kind in notice["change"]]


def check():
    call("account/sign_in", email="chief@example.com", password=PASSWORD)
    bridge, finish = call("readiness/board")
    assert (bridge["readiness"], bridge["briefed"], bridge["needed"]) == ("ready", 1, 1)
    assert (finish["readiness"], finish["needed"]) == ({"needs_briefed": 1}, 1)
    assert [it["name"] for it in call("people/list") if it["progress"]["is_briefed"]] == ["ann"]
    assert (notices("ann"), notices("bo")) == ([], ["place"])

    move("bo", None)
    for name in ["ann", "bo", "cy", "di"]:
        move(name, finish["id"])
        assert notices(name) == ([] if name == "di" else ["moved"]), name


with tarfile.open(os.path.join(os.path.dirname(__file__), "data/before_staffing.tar.gz")) as saved:
    saved.extractall()
settings = dict(os.environ, DATA="data", DATA_THERE="1")
with subprocess.Popen([os.environ["PROGRAM"]], env=settings, stdout=subprocess.PIPE) as server:
    try:
        assert server.stdout.readline().startswith(b"ready")
        check()
    finally:
        server.terminate()
