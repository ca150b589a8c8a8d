#!/usr/bin/env python3
"""Runs the built server with a class of thirty, who all claim and wait at once, and with the longest texts."""
import json, os, re, subprocess, tempfile, time, urllib.error, urllib.request, uuid
from concurrent.futures import ThreadPoolExecutor
from pathlib import Path

PASSWORD = "a-password"
THROUGH_CENTER = ["middle_row", "middle_column", "falling_diagonal", "rising_diagonal"]


class Person:
    def __init__(self):
        self.browser = urllib.request.build_opener(
            urllib.request.ProxyHandler({}), urllib.request.HTTPCookieProcessor())

    def call(self, export, **arguments):
        request = urllib.request.Request(
            f"http://127.0.0.1:{os.environ['PORT']}/_calls/{export}",
            json.dumps(arguments).encode(),
            {"content-type": "application/json", "idempotency-key": str(uuid.uuid4())})
        return json.load(self.browser.open(request, timeout=60))


def wait_for(log, pattern):
    for _ in range(600):
        if found := re.search(pattern, log.read_text()):
            return found
        time.sleep(0.1)
    raise TimeoutError(f"The server never logged {pattern}")


def new_student(log, number, class_code):
    student = Person()
    account = {"name": f"Student {number}", "email": f"s{number}@example.com", "password": PASSWORD}
    student.call("account/join", **account, code=None)
    mailed = wait_for(log, rf'to "s{number}@example.com"(?s:.*?)mail: +([a-z0-9-]{{14}})\n')
    student.call("account/join", **account, code=mailed[1])
    student.call("classes/join", code=class_code)
    return student


def gets_line(student, board, line):
    seen = student.call("homework/get", id=board)["progress"]
    try:
        student.call("homework/claim_line", id=board, line=line, seen=seen)
        return True
    except urllib.error.HTTPError as refusal:
        assert json.load(refusal)["message"].startswith("That line is blocked")
        return False


def check_longest_texts(teacher, student, board):
    saved = teacher.call("boards/overview", id=board)["plan"]
    tasks = [{**task, "instructions": "🐸" * 1_000} for task in saved["tasks"]]
    teacher.call("boards/update", id=board, change={"was": saved, "now": {**saved, "tasks": tasks}})

    first, second = "🐸" * 10_000, "🐛" * 10_000
    student.call("responses/save", id=board, square=4, change={"was": "", "now": first})
    try:
        student.call("responses/hand_in", id=board, square=4, change={"was": first, "now": "\U000e0020" * 10_000})
        raise AssertionError("A response with nothing to see was accepted")
    except urllib.error.HTTPError as refusal:
        assert json.load(refusal)["message"] == "Write your response before you hand it in."
    student.call("responses/hand_in", id=board, square=4, change={"was": first, "now": second})
    [paper] = teacher.call("reviews/waiting", id=board)
    assert paper["submission"]["text"] == second
    teacher.call(
        "reviews/decide", id=board, seen=paper["submission"], verdict="approved", comment="👍" * 1_000)


def check_accounts(teacher, class_id, board):
    expected = {
        student["id"]: {"email": f"s{student['name'].split()[1]}@example.com", "is_disabled": False}
        for student in teacher.call("classes/details", id=class_id)["students"]}
    assert teacher.call("classes/accounts", id=class_id) == expected
    assert teacher.call("reviews/accounts", id=board) == expected


def check_warning_and_taking_back(teacher, student, class_id, board):
    """The student has the center approved, and leaves it for a row of the longest responses."""
    assert gets_line(student, board, "bottom_row")
    for square in [6, 7, 8]:
        student.call("responses/hand_in", id=board, square=square, change={"was": "", "now": "🐸" * 10_000})
    last = teacher.call("reviews/waiting", id=board)[-1]
    assert teacher.call("classes/squares_in_piles", id=class_id, student_id=last["submission"]["student_id"]) == 3

    # Work that's handed in at the very moment when it's due is on time.
    saved = teacher.call("boards/overview", id=board)["plan"]
    teacher.call("boards/update", id=board, change={"was": saved, "now": {**saved, "due": last["handed_in"]}})
    time.sleep(0.01)
    assert student.call("responses/would_turn_late", id=board) == [6, 7, 8]

    center = teacher.call("reviews/portfolio", id=board, student_id=last["submission"]["student_id"])["papers"][0]
    teacher.call("reviews/decide", id=board, seen=center["submission"], verdict="reopened", comment="👎" * 1_000)
    assert teacher.call("boards/overview", id=board)["taken"][4] == 1


def check_waiting(teacher, students, board):
    """The center has one place left. One student takes it, and the rest all wait for it at once."""
    def waiters():
        return teacher.call("waiting_list/waiters", id=board)

    def wait(student):
        seen = student.call("homework/get", id=board)["progress"]
        student.call("waiting_list/join", id=board, line="falling_diagonal", seen=seen)

    first, rest = students[0], students[1:]
    assert gets_line(first, board, "middle_row")
    with ThreadPoolExecutor(30) as pool:
        list(pool.map(wait, rest))
    queue = waiters()
    ahead = [student.call("homework/get", id=board)["wait"]["ahead"] for student in rest]
    assert sorted(ahead) == list(range(len(rest))) and len(queue) == len(rest)

    assert gets_line(first, board, "bottom_row") and waiters() == queue[1:]
    saved = teacher.call("boards/overview", id=board)["plan"]
    tasks = [{**task, "places": 20} if task["id"] == 4 else task for task in saved["tasks"]]
    teacher.call("boards/update", id=board, change={"was": saved, "now": {**saved, "tasks": tasks}})
    assert waiters() == queue[19:] and teacher.call("boards/overview", id=board)["taken"][4] == 20
    for student, turn in zip(rest, ahead):
        line = student.call("homework/get", id=board)["progress"].get("line")
        assert line == ("falling_diagonal" if turn < 19 else None)


def check_releasing(teacher, board):
    """The teacher releases everyone on the falling diagonal at once, and those who wait take over."""
    def on_diagonal():
        standings = teacher.call("reviews/standings", id=board)
        return {it["id"] for it in standings if it["progress"].get("line") == "falling_diagonal"}

    def release(student_id):
        teacher.call("releases/release", id=board, student_id=student_id, seen="falling_diagonal")

    waiting = {waiter["id"] for waiter in teacher.call("waiting_list/waiters", id=board)}
    with ThreadPoolExecutor(30) as pool:
        list(pool.map(release, on_diagonal()))
    assert waiting and on_diagonal() == waiting
    assert teacher.call("waiting_list/waiters", id=board) == []


def run_class(log):
    wait_for(log, "listening on")
    teacher = Person()
    teacher.call("account/sign_in", email="admin@example.com", password=PASSWORD)
    class_id = teacher.call("classes/start", name="Science")
    code = teacher.call("classes/details", id=class_id)["code"]
    board = teacher.call("boards/create", class_id=class_id, title="Ecosystems", template="example")
    teacher.call("boards/open", id=board)

    students = [new_student(log, number, code) for number in range(30)]
    with ThreadPoolExecutor(30) as pool:
        won = list(pool.map(lambda i: gets_line(students[i], board, THROUGH_CENTER[i % 4]), range(30)))

    # The example's center has two places.
    taken = teacher.call("boards/overview", id=board)["taken"]
    assert (sum(won), taken[4], sum(taken)) == (2, 2, 6), (won, taken)
    check_accounts(teacher, class_id, board)
    winner = students[won.index(True)]
    check_longest_texts(teacher, winner, board)
    check_warning_and_taking_back(teacher, winner, class_id, board)
    check_waiting(teacher, [student for student, has_line in zip(students, won) if not has_line], board)
    check_releasing(teacher, board)


with tempfile.TemporaryDirectory() as folder:
    log = Path(folder, "log")
    settings = {"SMTP": "log", "ADMIN_EMAIL": "admin@example.com", "ADMIN_PASSWORD": PASSWORD}
    server = subprocess.Popen(
        [os.environ["PROGRAM"]], cwd=folder, env=os.environ | settings,
        stdout=log.open("w"), stderr=subprocess.STDOUT)
    try:
        run_class(log)
    finally:
        server.terminate()
        server.wait()
