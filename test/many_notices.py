#!/usr/bin/env python3
"""A crowd makes all the comments that it may in a day, and each is told to all of the others."""
import pathlib
import sys
import tempfile

sys.path.append(str(pathlib.Path(__file__).resolve().parents[1] / "scripts"))
from built_server import running

CROWD = 20
MAX_COMMENTS_EACH = 100
QUESTION_COUNT = 2
TOTAL = CROWD * MAX_COMMENTS_EACH * QUESTION_COUNT


with tempfile.TemporaryDirectory() as folder:
    with running(folder) as server:
        crowd = [server.join(f"member{number}") for number in range(CROWD)]
        for _ in range(QUESTION_COUNT):
            wording = {"title": "🧊" * 150, "details": "", "topics": []}
            question_id = server.admin.call("questions/ask", wording=wording)
            for member in crowd * MAX_COMMENTS_EACH:
                member.call("comments/add", question_id=question_id, answer=None, text="Hm.")

    with running(folder) as server:
        asker = server.admin
        assert asker.timed_call("notices/unread_count") == TOTAL
        last = asker.timed_call("notices/list", page=TOTAL)
        assert (last["page"], len(last["notices"])) == (TOTAL // 20, 20)
        assert last["notices"][-1]["text"] == "member0 commented on the question."

        comment_id = asker.call("comments/list", question_id=1)[-1]["id"]
        asker.timed_call("comments/delete", question_id=1, id=comment_id)
        assert asker.call("notices/unread_count") == TOTAL - 1
        asker.timed_call("notices/mark_all_read", drawn=last["drawn"])
        assert asker.call("notices/unread_count") == 0
