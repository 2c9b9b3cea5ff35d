#!/usr/bin/env python3
"""Checks that a version whose viewer would change a saved score refuses to start.

That takes two real builds, since a scene's restart doesn't test the saved rows.
Run it from the project's top: python3 slow/new_viewer.py
"""
import pathlib, re, shutil, subprocess, tempfile

from server import PASSWORD, client, join, running, wait_for

RULE = "a cut fits its brief, and has the viewer's score"


def build(folder, is_harder):
    shutil.copytree(".", folder, ignore=shutil.ignore_patterns(".git", "tmp", "out", "data"))
    if is_harder:
        viewer = folder / "share/viewer.stet"
        source, count = re.subn(r"threshold = \d+", "threshold = 200", viewer.read_text())
        assert count == 1
        viewer.write_text(source)
    subprocess.run(["stet", "build"], cwd=folder, check=True)
    return folder / "tmp/main"


with tempfile.TemporaryDirectory() as name:
    work = pathlib.Path(name)
    current, harder = build(work / "current", False), build(work / "harder", True)
    admin, ann = client(), client()

    with running(current, work) as (_, log):
        wait_for(log, r"ready \d+")
        admin("account/sign_in", email="admin@example.com", password=PASSWORD)
        contest = admin("contests/load_sample")
        brief = admin("contests/one", id=contest)["brief"]
        admin("contests/open", id=contest, seen=brief)

        join(ann, "Ann", log)
        shots = brief["shots"][:4] + brief["shots"][-1:]  # The last has the reveal.
        clips = [dict(shot_id=it["id"], first=1, last=it["length"]) for it in shots]
        ann("entries/hand_in", id=contest, replacing=None, clips=clips, title="Ashes")
        saved = ann("entries/mine", id=contest)

    with running(harder, work) as (server, log):
        assert server.wait(timeout=30) == 2
        wait_for(log, RULE)
        wait_for(log, contest)

    with running(current, work) as (_, log):
        wait_for(log, r"ready \d+")
        assert ann("entries/mine", id=contest) == saved

print("passed")
