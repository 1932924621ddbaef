#!/usr/bin/env python3
"""One member sends as much as the built server will take, and the others have to carry on."""
import pathlib
import random
import sys
import tempfile
import time

sys.path.append(str(pathlib.Path(__file__).resolve().parents[1] / "scripts"))
from built_server import running

WORDING = {"title": "Why does my kiln stall?", "details": "", "topics": []}


def flood(member, export, **arguments):
    for _ in range(5000):
        if member.attempt(export, **arguments)[0] != 200:
            return


def a_flooded_question_still_opens(folder):
    with running(folder) as server:
        ann = server.join("ann")
        ann.call("questions/ask", wording=WORDING)
        ann.call("pledges/add", question_id=1, seen=WORDING, points=50)

        # No character takes more room in JSON than a control character.
        flood(server.join("spammer"), "answers/add", question_id=1, text="\x01" * 10_000)
        for reader in [ann, server.admin]:
            assert reader.call("thread/get", id=1)["reward"]["undecided"] == 50


def a_flood_leaves_room_for_a_pledge(folder):
    with running(folder, STET_MEMORY="200M") as server:
        ann = server.join("ann")
        ann.call("questions/ask", wording=WORDING)
        flood(server.join("spammer"), "questions/ask", wording=WORDING | {"details": "🧊" * 10_000})
        ann.call("pledges/add", question_id=1, seen=WORDING, points=50)


def a_long_search_is_soon_over(folder):
    # Every word is found, but only late in each question, and after many near misses.
    details = "".join(random.Random(1).choices("ab", k=10_000))
    words = [details[start : start + size] for size in range(16, 30) for start in range(5000, 9970)]
    with running(folder) as server:
        spammer = server.join("spammer")
        flood(spammer, "questions/ask", wording=WORDING | {"details": details})
        start = time.monotonic()
        for size in [200, 2_000_000]:
            spammer.attempt("board/list", filter={"search": " ".join(words)[:size]})
        assert time.monotonic() - start < 10


for scene in [
    a_flooded_question_still_opens,
    a_flood_leaves_room_for_a_pledge,
    a_long_search_is_soon_over,
]:
    with tempfile.TemporaryDirectory() as folder:
        scene(folder)
