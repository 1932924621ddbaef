#!/usr/bin/env python3
"""Fills the built server with the longest questions, restarts it, and reads the board back."""
import pathlib
import re
import sys
import tempfile

PROJECT = pathlib.Path(__file__).resolve().parents[1]
sys.path.append(str(PROJECT / "scripts"))
from built_server import running

# Together these are larger than the 256 MiB that one request may hold.
QUESTION_COUNT = 7000
DETAILS = "It's cold.".ljust(10_000, "🧊")
MAX_DAILY_POSTS = 200

# For the queries that take any.
ARGUMENTS = {
    "board/list": {"filter": {}},
    "closing/due": {"search": "", "topic": ""},
    "comments/list": {"question_id": 1},
    "notices/list": {"page": 1},
    "similar/to": {"title": "kiln"},
    "thread/get": {"id": 1},
}


def failing_queries(client):
    """Finds the queries in the source, so that one that's added later is tried too."""
    arguments = ARGUMENTS | {"standings/profile": {"id": client.call("account/me")["id"]}}
    queries = [
        f"{file.stem}/{name}"
        for file in sorted(PROJECT.glob("src/*.stet"))
        for name in re.findall(r"^export query (\w+)", file.read_text("utf-8"), re.MULTILINE)
    ]
    assert set(arguments) <= set(queries)
    return [it for it in queries if client.attempt(it, **arguments.get(it, {}))[0] != 200]


with tempfile.TemporaryDirectory() as folder:
    with running(folder) as server:
        for number in range(1, QUESTION_COUNT + 1):
            if number % MAX_DAILY_POSTS == 1:
                asker = server.join(f"asker{number}")
            title = f"Why does kiln number{number}x stall? ".ljust(150, "?")
            wording = {"title": title, "details": DETAILS, "topics": ["kilns"]}
            asker.call("questions/ask", wording=wording)
        asker.call("pledges/add", question_id=QUESTION_COUNT, seen=wording, points=100)

    with running(folder) as server:
        admin = server.admin
        failing = failing_queries(admin)
        assert not failing, failing

        board = admin.timed_call("board/list", filter={})
        assert board["counts"][0] == QUESTION_COUNT
        assert (board["cards"][0]["id"], board["cards"][0]["points"]) == (QUESTION_COUNT, 100)

        found = admin.timed_call("board/list", filter={"search": "cold number77x"})
        assert [card["id"] for card in found["cards"]] == [77]
        assert admin.timed_call("similar/to", title="kiln number77x")[0]["id"] == 77
        assert admin.timed_call("topics/list") == [{"topic": "kilns", "count": QUESTION_COUNT}]
