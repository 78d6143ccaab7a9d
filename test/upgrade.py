#!/usr/bin/env python3
# Opens data that earlier releases wrote.
import contextlib
import http.client
import json
import os
import subprocess
import tarfile

PASSWORD = "a-long-password"
connection = http.client.HTTPConnection("127.0.0.1", int(os.environ["PORT"]), timeout=30)
headers = {"content-type": "application/json"}


def call(name, **arguments):
    connection.request("POST", f"/_calls/{name}", json.dumps(arguments), headers)
    reply = connection.getresponse()
    body = reply.read()
    assert reply.status == 200, (name, reply.status, body)
    if cookies := reply.headers.get_all("set-cookie"):
        headers["cookie"] = "; ".join(cookie.split(";")[0] for cookie in cookies)
    return json.loads(body)


def person(name):
    return next(it for it in call("people/list") if it["name"] == name)


def move(name, to):
    posting = person(name)["posting"]
    assert call("postings/move", seen=posting, to=to, warned_about=posting.get("post_id")) is None


def notices(name):
    briefing = call("results/of_marshal", id=person(name)["id"])["briefing"]
    return [kind for notice in briefing["notices"] for kind in notice["change"]]


def sign_in(name):
    call("account/sign_in", email=f"{name}@example.com", password=PASSWORD)


# In this data, ann is briefed at Bridge. bo, who is only invited, stands at Finish and has a notice
# about its landmark. cy gave one wrong answer and then lost her post, and di has never had one.
def check_before_staffing():
    bridge, finish = call("readiness/board")
    assert (bridge["readiness"], bridge["briefed"], bridge["needed"]) == ("ready", 1, 1)
    assert (finish["readiness"], finish["needed"]) == ({"needs_briefed": 1}, 1)
    assert [it["name"] for it in call("people/list") if it["progress"]["is_briefed"]] == ["ann"]
    assert (notices("ann"), notices("bo")) == ([], ["place"])

    move("bo", None)
    for name in ["ann", "bo", "cy", "di"]:
        move(name, finish["id"])
        assert notices(name) == ([] if name == "di" else ["moved"]), name


# In this data, ann confirmed at Crossing that Emergency had gone, and was briefed at Start once it
# was restored. bo and cy confirmed at Crossing that it had gone, and that it was back. They also
# confirmed that Traffic had gone, and it's back with new words, which only bo has passed.
def check_before_beliefs():
    assert (notices("ann"), notices("bo"), notices("cy")) == (["back"], ["back"], ["back"])
    assert not person("ann")["progress"]["is_briefed"]
    traffic = call("results/summaries")[1]["fact"]
    call("facts/set_withdrawn", seen=traffic, is_withdrawn=True)
    assert (notices("bo"), notices("cy")) == (["gone"], [])

    sign_in("ann")
    call("notices/confirm", seen=call("briefing/mine")["notices"][0])


def unpack(name):
    with tarfile.open(os.path.join(os.path.dirname(__file__), f"data/{name}.tar.gz")) as saved:
        saved.extractall(name)


@contextlib.contextmanager
def serving(name):
    settings = dict(os.environ, DATA=f"{name}/data", DATA_THERE="1")
    with subprocess.Popen([os.environ["PROGRAM"]], env=settings, stdout=subprocess.PIPE) as server:
        try:
            assert server.stdout.readline().startswith(b"ready")
            sign_in("chief")
            yield
        finally:
            connection.close()
            headers.pop("cookie", None)
            server.terminate()


unpack("before_staffing")
with serving("before_staffing"):
    check_before_staffing()

unpack("before_beliefs")
with serving("before_beliefs"):
    check_before_beliefs()

# Crossing still records that ann confirmed Emergency's going, but a restart knows better now.
with serving("before_beliefs"):
    assert person("ann")["progress"]["is_briefed"]
