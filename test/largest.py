#!/usr/bin/env python3
# Gives the built server the largest guide, and a tester who logs all that they can on it. Every
# screen still has to load, and the guide has to take the largest updates and splits.
import http.client, json, os, re, subprocess, time

PORT = int(os.environ["PORT"])
LONGEST_NOTE = "\x01" * 2_000  # JSON takes six bytes for each of these.
ENOUGH_TRIES = 25_000  # This many of those notes are more than one reply can hold.


class Person:
    def __init__(self, name):
        self.connection, self.cookie = http.client.HTTPConnection("127.0.0.1", PORT), ""
        details = dict(name=name, email=f"{name}@example.com", password="a-password")
        self.call("account/join", **details)
        code = wait_for_log(rf'"{name}@example.com".*\n.*mail: +(\S+)')[1]
        self.call("account/join", code=code, **details)

    def post(self, route, **arguments):
        headers = {"content-type": "application/json", "origin": f"http://127.0.0.1:{PORT}"}
        if self.cookie:
            headers["cookie"] = self.cookie
        self.connection.request("POST", f"/_calls/{route}", json.dumps(arguments), headers)
        reply = self.connection.getresponse()
        self.cookie = reply.getheader("set-cookie", self.cookie).split(";")[0]
        return reply.status, json.load(reply)

    def call(self, route, **arguments):
        status, body = self.post(route, **arguments)
        assert status == 200, (route, status, body)
        return body


def wait_for_log(pattern):
    for _ in range(600):
        with open("server.log") as log:
            if found := re.search(pattern, log.read()):
                return found
        time.sleep(0.05)
    raise TimeoutError(pattern)


# Logs that their next step stopped them until that's refused, and then that it worked.
def flood_next_step(tester, guide):
    step = tester.call("walk/current", id=guide)["step_id"]
    tester.call("walk/open", id=guide, step_id=step)
    turn = dict(step_id=step, version=1, entry_count=0)
    while turn["entry_count"] < ENOUGH_TRIES:
        report = dict(outcome="stopped", note=LONGEST_NOTE)
        status, body = tester.post("walk/log", id=guide, seen=turn, report=report)
        if status != 200:
            assert status == 400 and turn["entry_count"] > 0, (status, body)
            break
        turn["entry_count"] += 1
    tester.call("walk/log", id=guide, seen=turn, report=dict(outcome="worked", note=LONGEST_NOTE))
    return step


# Returns the preview, once it has been applied or refused as it said.
def update(writer, guide, draft, choices=()):
    shown = writer.call("preview/of", id=guide, draft=draft, choices=choices)
    status, body = writer.post(
        "update/apply", id=guide, draft=draft, choices=choices, seen=shown["stamp"]
    )
    assert status == (400 if shown.get("refusal") else 200), (status, body)
    return shown


def check_updates(wren, guide):
    draft = f"# {'T' * 120}\n{'y' * 5_000}\n" * 100
    assert update(wren, guide, draft)["has_changes"]
    assert not update(wren, guide, draft)["has_changes"]
    assert [step["version"] for step in wren.call("steps/list", id=guide)] == [2] * 100

    # Nearly as many sections as a request can hold.
    assert "up to 100 steps" in update(wren, guide, "# a\nb\n" * 240_000)["refusal"]

    assert "up to 100 steps" in update(wren, guide, "# 1. a\nb\n" * 180_000)["refusal"]

    # Indented fences that are never closed, so that each has to know what all the rest are.
    shrinking = "".join(f"\t{'~' * size}x\n" for size in range(1_200, 3, -1))
    for text in ["\t```x\n" * 240_000, shrinking + "\t~~~x\n" * 150_000, f"\t{'~' * 1_900_000}"]:
        status, body = wren.post("steps/add_draft", id=guide, draft=f"# a\n{text}")
        assert status == 400 and "over 5,000" in json.dumps(body), (status, body)

    all_new = [dict(section=i, target="new") for i in range(100)]
    assert len(update(wren, guide, draft, all_new)["taken_out"]) == 100
    signals = wren.call("board/of", id=guide)["signals"]
    assert [(signal["version"], signal["unspoiled"]) for signal in signals] == [(1, [])] * 100


# Splits a step with the most lines at its last one, until the guide is full.
def check_splits(wren, guide):
    def split_first_step(title):
        seen = wren.call("steps/list", id=guide)[0]
        last_line = seen["words"]["instructions"].count("\n")
        return wren.post("split/save", id=guide, seen=seen, line=last_line, title=title)

    update(wren, guide, f"# {'T' * 120}\n" + "z\n" * 2_500)
    for number in range(99):
        assert split_first_step(f"{number:120}")[0] == 200
    status, body = split_first_step("One too many")
    assert status == 400 and "up to 100 steps" in json.dumps(body), (status, body)

    parts = [step["words"]["instructions"] for step in wren.call("steps/list", id=guide)]
    assert parts == ["z\n" * 2_400 + "z"] + ["z"] * 99
    assert not any(signal["unspoiled"] for signal in wren.call("board/of", id=guide)["signals"])


def check():
    wren, ann = Person("wren"), Person("ann")
    guide = wren.call("guides/create", details=dict(title="Install Kestrel", briefing=""))
    wren.call("steps/add_draft", id=guide, draft=f"# {'T' * 120}\n{'x' * 5_000}\n" * 100)
    ann.call("testers/join", code=wren.call("testers/roster", id=guide)["code"])
    for _ in range(100):
        step = flood_next_step(ann, guide)
        assert wren.call("journal/history", id=guide, step_id=step, count=40)[0]["lines"]

    assert wren.call("home/written")[0]["lamps"] == ["red"] * 100
    assert len(wren.call("journal/latest", id=guide, only_trouble=False, count=40)["lines"]) == 40
    assert len({own["line"]["step_id"] for own in ann.call("journal/own", id=guide)}) == 100
    check_updates(wren, guide)
    check_splits(wren, guide)


with open("server.log", "w") as log:
    settings = dict(os.environ, DATA="data", SMTP="log")
    server = subprocess.Popen([os.environ["PROGRAM"]], env=settings, stdout=log, stderr=log)
try:
    wait_for_log(r"ready \d+")
    check()
finally:
    server.terminate()
    server.wait()
