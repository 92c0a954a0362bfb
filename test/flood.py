#!/usr/bin/env python3
# One member sends the built server as many of the longest comments, notes, replies and scenes as it
# will take. Everyone else's screens must still load.
import http.client
import json
import os
import re
import subprocess
import tempfile
import time
from concurrent.futures import ThreadPoolExecutor
from pathlib import Path

PORT = int(os.environ["PORT"])
PASSWORD = "a-long-password"
LONGEST = "🎭" * 2_000
SENDERS, CALLS_EACH = 16, 1_500


class Person:
    cookie = ""

    def post(self, path, **arguments):
        connection = http.client.HTTPConnection("127.0.0.1", PORT, timeout=60)
        headers = {"content-type": "application/json", "cookie": self.cookie}
        connection.request("POST", f"/_calls/{path}", json.dumps(arguments), headers)
        reply = connection.getresponse()
        if cookies := reply.headers.get_all("set-cookie"):
            self.cookie = "; ".join(cookie.split(";")[0] for cookie in cookies)
        body = reply.read()
        connection.close()
        return reply.status, body

    def send(self, path, **arguments):
        status, body = self.post(path, **arguments)
        assert status == 200, (path, status, body)
        return json.loads(body)

    def flood(self, path, **arguments):
        def send_until_refused(_):
            for _ in range(CALLS_EACH):
                status, body = self.post(path, **arguments)
                if status != 200:
                    assert status == 400 and b"the limit" in body, (path, status, body)
                    return

        with ThreadPoolExecutor(SENDERS) as pool:
            list(pool.map(send_until_refused, range(SENDERS)))


def wait_for(log, pattern):
    for _ in range(600):
        if found := re.search(pattern, log.read_text()):
            return found
        time.sleep(0.1)
    raise TimeoutError(log.read_text())


def signed_in(email):
    person = Person()
    person.send("account/sign_in", email=email, password=PASSWORD)
    return person


def play(log):
    wait_for(log, f"ready {PORT}")
    fay = signed_in("fay@example.com")
    fay.send("people/invite", name="Mal", email="mal@example.com")
    code = wait_for(log, r"reset#([\w.-]+)")[1]
    Person().send("reset/set_password", code=code, password=PASSWORD)
    mal = signed_in("mal@example.com")

    details = {"title": "The Visit", "about": LONGEST, "question": LONGEST}
    message = {"subject": "pacing", "words": LONGEST}
    fays_scene = fay.send("scenes/share", allowance=1, details=details)
    mals_scene = mal.send("scenes/share", allowance=1, details=details)
    note = fay.send("writing/offer", scene_id=mals_scene, message=message)
    mal.send("offers/open", seen=mal.send("offers/my_week")["offers"][0])

    fay.send("holding/set_read_first", is_on=True)
    mal.flood("comments/add", scene_id=fays_scene, words=LONGEST)
    mal.flood("writing/offer", scene_id=fays_scene, message=message)
    mal.send("replies/send", note_id=note, words=LONGEST, welcomes_answer=True)
    assert fay.send("notes/to_answer_count") == 1
    mal.flood("replies/send", note_id=note, words=LONGEST, welcomes_answer=True)
    assert fay.send("notes/to_answer_count") == 0
    mal.flood("scenes/share", allowance=1, details=details)

    statuses = {
        "a scene's thread": fay.post("comments/list", scene_id=fays_scene)[0],
        # These are the same notes that a second facilitator would be sent.
        "a scene's notes": mal.post("notes/on_scene", scene_id=fays_scene)[0],
        "From me": fay.post("notes/from_me")[0],
        "Desk": fay.post("desk/list", tray="unread", page=1)[0],
        "Week": fay.post("overview/this_week")[0],
        "For me": fay.post("offers/my_week")[0],
        "the opened notes in For me": mal.post("notes/for_me")[0],
        "turning the switch off": fay.post("holding/set_read_first", is_on=False)[0],
    }
    assert set(statuses.values()) == {200}, statuses


with tempfile.TemporaryDirectory() as folder:
    log = Path(folder, "log")
    settings = {
        "DATA": f"{folder}/data",
        "ADMIN_EMAIL": "fay@example.com",
        "ADMIN_PASSWORD": PASSWORD,
        "SMTP": "log",
    }
    server = subprocess.Popen(
        [os.environ["PROGRAM"]],
        env=os.environ | settings,
        stdout=log.open("w"),
        stderr=subprocess.STDOUT,
    )
    try:
        play(log)
    finally:
        server.terminate()
        server.wait()
