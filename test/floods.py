#!/usr/bin/env python3
"""One member posts as much as the built server will take, and the others have to carry on."""
import pathlib
import sys
import tempfile

sys.path.append(str(pathlib.Path(__file__).resolve().parents[1] / "scripts"))
from built_server import running

WORDING = {"title": "Why does my kiln stall?", "details": "", "topics": []}


def flood(member, export, **arguments):
    for _ in range(5000):
        if member.attempt(export, **arguments)[0] != 200:
            return


def a_flooded_question_still_opens(folder):
    with running(folder) as server:
        ann = server.join("ann")
        ann.call("questions/ask", wording=WORDING)
        ann.call("pledges/add", question_id=1, seen=WORDING, points=50)

        # No character takes more room in JSON than a control character.
        flood(server.join("spammer"), "answers/add", question_id=1, text="\x01" * 10_000)
        for reader in [ann, server.admin]:
            assert reader.call("thread/get", id=1)["reward"]["undecided"] == 50


def a_flood_leaves_room_for_a_pledge(folder):
    with running(folder, STET_MEMORY="200M") as server:
        ann = server.join("ann")
        ann.call("questions/ask", wording=WORDING)
        flood(server.join("spammer"), "questions/ask", wording=WORDING | {"details": "🧊" * 10_000})
        ann.call("pledges/add", question_id=1, seen=WORDING, points=50)


for scene in [a_flooded_question_still_opens, a_flood_leaves_room_for_a_pledge]:
    with tempfile.TemporaryDirectory() as folder:
        scene(folder)
