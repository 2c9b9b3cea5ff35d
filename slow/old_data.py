#!/usr/bin/env python3
"""Checks that contests from before the cutting rules keep their work, cuts, notes and scores.

It builds the last version that had no such rules from this repository's history.
Run it from the project's top: python3 slow/old_data.py
"""
import pathlib, subprocess, tempfile, urllib.error

from server import PASSWORD, client, join, running, wait_for

BEFORE_THE_RULES = "694f450"


def build(folder, commit):
    folder.mkdir()
    files = subprocess.run(["git", "archive", commit], check=True, capture_output=True).stdout
    subprocess.run(["tar", "x"], cwd=folder, input=files, check=True)
    subprocess.run(["stet", "build"], cwd=folder, check=True)
    return folder / "tmp/main"


def cut(*clips):
    return [dict(shot_id=shot_id, first=first, last=last) for shot_id, first, last in clips]


def rules(contest):
    assignment = mia("contests/one", id=contest)["brief"]["assignment"]
    return assignment["most_clips"], assignment["shortest_clip"], assignment["the_reveal"]


def is_refused(change):
    try:
        ann("bench/apply", id=contest, change=change)
    except urllib.error.HTTPError as refusal:
        return "up to 1 clip from a shot" in refusal.read().decode()
    return False


def everything():
    return [
        (ann(export, id=id), mia(export, id=id))
        for id in (contest, closed)
        for export in ("bench/clips", "entries/mine", "notes/mine")
    ] + [mia("entries/standings", id=id) for id in (contest, closed)]


# The first has one-second clips, and the second lacks the reveal.
FLASHES = cut((4, 3, 3), (1, 1, 10), (3, 1, 6), (2, 9, 9), (6, 1, 8), (10, 1, 8), (9, 2, 2), (11, 1, 10))
UNREVEALING = cut((4, 3, 9), (1, 1, 10), (3, 1, 6), (6, 1, 8), (10, 1, 8), (2, 8, 12), (9, 3, 6))

with tempfile.TemporaryDirectory() as name:
    work = pathlib.Path(name)
    old, new = build(work / "old", BEFORE_THE_RULES), build(work / "new", "HEAD")
    mia, ann = client(), client()

    with running(old, work) as (_, log):
        wait_for(log, r"ready \d+")
        mia("account/sign_in", email="admin@example.com", password=PASSWORD)
        join(ann, "Ann", log)
        draft, contest, closed = (mia("contests/load_sample") for _ in range(3))
        for id in (contest, closed):
            mia("contests/open", id=id, seen=mia("contests/one", id=id)["brief"])
            ann("bench/apply", id=id, change=dict(replace=[[], FLASHES]))
            ann("entries/hand_in", id=id, replacing=None, clips=FLASHES, title="Flashes")
            editor_id = mia("entries/standings", id=id)[0]["editor_id"]
            note = dict(was="", now="Too quick.")
            mia("notes/save", id=id, editor_id=editor_id, watched=FLASHES, change=note)
        mia("contests/close", id=closed)
        saved = everything()

    with running(new, work) as (_, log):
        wait_for(log, r"ready \d+")
        assert everything() == saved
        film = ann("entries/mine", id=contest)
        assert film["score"] == 98
        assert ann("notes/mine", id=contest) == dict(text="Too quick.", is_outdated=False)

        # The old samples share a record. Today's sample has other rules, so it's another exercise.
        assert ann("records/to_beat", id=contest) == dict(score=98, title="Flashes", editor="Ann")
        assert mia("records/to_beat", id=mia("contests/load_sample")) is None

        assert is_refused(dict(split=[FLASHES[1], 5]))
        assert is_refused(dict(add=cut((4, 4, 12))[0]))
        ann("entries/hand_in", id=contest, replacing=film, clips=UNREVEALING, title="No reveal")
        assert ann("entries/mine", id=contest)["score"] == 96
        for id in (draft, contest, closed, mia("contests/reuse", id=contest)):
            assert rules(id) == (1, 1, "no_clue")

print("passed")
