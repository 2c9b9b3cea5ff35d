#!/usr/bin/env python3
"""Checks that a version whose viewer would change a saved score refuses to start.

That takes two real builds, since a scene's restart doesn't test the saved rows.
Run it from the project's top: python3 slow/new_viewer.py
"""
import contextlib, http.cookiejar, json, os, pathlib, re, shutil, socket
import subprocess, tempfile, time, urllib.request, uuid

PASSWORD = "a-long-password"
RULE = "a cut fits its brief, and has the viewer's score"

with socket.socket() as probe:
    probe.bind(("127.0.0.1", 0))
    PORT = probe.getsockname()[1]


def build(folder, is_harder):
    shutil.copytree(".", folder, ignore=shutil.ignore_patterns(".git", "tmp", "out", "data"))
    if is_harder:
        viewer = folder / "share/viewer.stet"
        source, count = re.subn(r"threshold = \d+", "threshold = 200", viewer.read_text())
        assert count == 1
        viewer.write_text(source)
    subprocess.run(["stet", "build"], cwd=folder, check=True)
    return folder / "tmp/main"


def wait_for(log, pattern):
    for _ in range(200):
        if found := re.search(pattern, log.read_text()):
            return found
        time.sleep(0.1)
    raise AssertionError(f"the log doesn't have {pattern}:\n{log.read_text()}")


@contextlib.contextmanager
def running(program, work):
    log = work / "log"
    settings = dict(
        os.environ, PORT=str(PORT), DATA=str(work / "data"), SMTP="log",
        ADMIN_EMAIL="admin@example.com", ADMIN_PASSWORD=PASSWORD,
    )
    with log.open("w") as output:
        server = subprocess.Popen([program], env=settings, stdout=output, stderr=output)
    try:
        yield server, log
    finally:
        server.terminate()
        server.wait()


def client():
    opener = urllib.request.build_opener(
        urllib.request.ProxyHandler({}),
        urllib.request.HTTPCookieProcessor(http.cookiejar.CookieJar()),
    )

    def call(export, **arguments):
        headers = {"content-type": "application/json", "idempotency-key": uuid.uuid4().hex}
        address = f"http://127.0.0.1:{PORT}/_calls/{export}"
        request = urllib.request.Request(address, json.dumps(arguments).encode(), headers)
        return json.load(opener.open(request, timeout=20))

    return call


with tempfile.TemporaryDirectory() as name:
    work = pathlib.Path(name)
    current, harder = build(work / "current", False), build(work / "harder", True)
    admin, ann = client(), client()

    with running(current, work) as (_, log):
        wait_for(log, r"ready \d+")
        admin("account/sign_in", email="admin@example.com", password=PASSWORD)
        contest = admin("contests/load_sample")
        brief = admin("contests/one", id=contest)["brief"]
        admin("contests/open", id=contest, seen=brief)

        person = dict(name="Ann", email="ann@example.com", password=PASSWORD)
        ann("account/join", **person, code=None)
        ann("account/join", **person, code=wait_for(log, r'code to join"\n.* (\S+)\n')[1])
        shots = brief["shots"][:4] + brief["shots"][-1:]  # The last has the reveal.
        clips = [dict(shot_id=it["id"], first=1, last=it["length"]) for it in shots]
        ann("entries/hand_in", id=contest, replacing=None, clips=clips, title="Ashes")
        saved = ann("entries/mine", id=contest)

    with running(harder, work) as (server, log):
        assert server.wait(timeout=30) == 2
        wait_for(log, RULE)
        wait_for(log, contest)

    with running(current, work) as (_, log):
        wait_for(log, r"ready \d+")
        assert ann("entries/mine", id=contest) == saved

print("passed")
