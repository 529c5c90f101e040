#!/usr/bin/env python3
# Runs the built server until its memory is short, which a simulated server's never is.
import contextlib
import itertools
import os
import random
import socket
import subprocess

PORT = int(os.environ["PORT"])
LARGEST_LABEL = "label 0 100 49 BB"  # It has 2,056 cells, just past where a set's memory grows.
LARGEST_STROKE = "graph 9999sin(9x) from -1 to 19.49"  # It has 10,000 cells, on the largest sheet.
# This uses the most memory on the way. Its parts all differ, since a repeated one is only kept once.
LONGEST_TRACE = "graph " + "".join(f"ln(x+{n})^5-ln({n}+x)^5+" for n in range(10, 55)) + "x^25-(x+0)^25"
REFUSAL = "error too_many_sheets there's no room for another sheet, so try later"
BUSY = "error busy the server is full, so try later"


@contextlib.contextmanager
def server(megabytes, speed=1):
    """By default it runs in real time, so that the buffers stay full."""
    process = subprocess.Popen(
        [os.environ["PROGRAM"], "--listen", f"127.0.0.1:{PORT}", "--speed", str(speed)],
        stdout=subprocess.PIPE,
        env={**os.environ, "STET_MEMORY": f"{megabytes}M"},
    )
    try:
        assert process.stdout.readline().startswith(b"listening on")
        yield
    finally:
        process.terminate()
        assert process.wait(10) == 0


class Client:
    def __init__(self, address=1):
        source = (f"127.0.{address // 256}.{address % 256}", 0)
        self.socket = socket.create_connection(("127.0.0.1", PORT), timeout=60, source_address=source)
        self.replies = self.socket.makefile()

    def ask(self, *commands):
        """Sends the commands at once, and returns the first line of each one's reply."""
        self.socket.sendall("".join(line + "\n" for line in commands).encode())
        return [self.replies.readline().strip() for _ in commands]

    def open(self, size="500 500"):
        """Returns the new sheet's id, or None if there's no room."""
        [reply] = self.ask(f"open {size}")
        assert reply.startswith("ok ") or reply == REFUSAL, reply
        return None if reply == REFUSAL else reply[3:]

    def draw(self, strokes):
        assert self.ask(*strokes) == ["ok"] * len(strokes)

    def hang_up(self):
        """Returns once the server has ended the connection, and so its sheet."""
        self.socket.shutdown(socket.SHUT_WR)
        assert self.replies.read() == ""


def open_until_refused():
    """Returns the students who got a sheet, with their ids, and the one who didn't."""
    students = []
    while sheet := (student := Client(address=1 + len(students))).open():
        students.append((student, sheet))
        assert len(students) < 200, "that's more paper than fits in memory"
    return students, student


@server(256)
def open_sheets_can_fill_their_buffers():
    students, latecomer = open_until_refused()
    assert len(students) >= 10, len(students)
    assert latecomer.ask("line 0 0 1 1")[0].startswith("error no_sheet ")

    # Whoever got a sheet can fill its buffer with the largest strokes, and so can all the others.
    for student, _ in students:
        student.draw([LARGEST_STROKE] * 17)

    # There's still room for them all to trace one more at once.
    for student, _ in students:
        student.socket.sendall(f"{LONGEST_TRACE}\n".encode())
    for student, _ in students:
        assert student.replies.readline().startswith("error too_detailed ")

    for _, sheet in students:
        assert " accepted=17 " in latecomer.ask(f"status {sheet}")[0]
    assert latecomer.open() is None

    # A sheet that has ended needs no room to grow, so someone else can have that.
    for student, _ in students:
        student.hang_up()
    assert latecomer.open()
    assert latecomer.ask("line 0 0 1 1", "finish", "fetch") == ["ok", "ok", "ok 500 500"]


@server(64)
def a_full_server_keeps_its_students():
    student = Client()
    assert student.open()

    watchers = []
    while True:
        watchers.append(Client(address=2 + len(watchers)))
        [reply] = watchers[-1].ask("status")
        if not reply.startswith("error no_sheet "):
            break
        assert len(watchers) < 500, "that's more connections than fit in memory"

    assert reply == BUSY and watchers[-1].replies.read() == "", reply
    assert len(watchers) > 200, len(watchers)
    assert student.ask("line 0 0 1 1") == ["ok"]


@server(64)
def a_runaway_script_leaves_room():
    for _ in range(1000):
        runaway = Client()
        if not runaway.open():
            break
        runaway.hang_up()

    assert Client(address=2).open(), "one address took all the room"


@server(1536, speed=1000)
def a_class_can_share_an_address():
    """Thirty students each make ten trial runs on the largest sheets, all at the same time."""
    students = [Client() for _ in range(30)]
    for _ in range(10):
        for student in students:
            assert student.open()
            student.draw(["arc 250 250 200 0 360"] * 17)
        for student in students:
            assert student.ask("finish") == ["ok"]


def take_all_that_is_allowed(sheets, strokes, keeps_open):
    """Uses one address to get all the sheets and connections that it can, and returns the latter."""
    held = []
    for sheet in [sheets, "1 1"]:
        while (client := Client()).open(sheet):
            if keeps_open():
                held.append(client)
            else:
                client.draw(strokes())
                client.hang_up()

    # Its open sheets only grow once it has as many as it can get.
    for client in held:
        client.draw(strokes())

    while (client := Client()).ask("status") != [BUSY]:
        held.append(client)
    return held


def one_address_leaves_room(megabytes, sheets, strokes, keeps_open):
    """Whatever one address does, students at other addresses can still draw."""
    with server(megabytes):
        held = take_all_that_is_allowed(sheets, strokes, keeps_open)
        students = [Client(address=2 + i) for i in range(megabytes // 64)]
        for student in students:
            assert student.open(), f"no sheet, with {len(held)} connections held"
        for student in students:
            student.draw([LARGEST_STROKE] * 17)

        watchers = [Client(address=100 + i) for i in range(30)]
        assert all(watcher.ask("status") != [BUSY] for watcher in watchers), "no connections"


def any_one_address_leaves_room():
    kinds = ["line 0 0 0 0", "line -9 0 -9 0", "line 0 0 499 499", "arc 80 70 70 0 360", LARGEST_LABEL]
    cases = [(64, sheets, [stroke], 17, share)
             for sheets in ["1 1", "1 500", "161 141", "500 500"]
             for stroke in [kinds[0], LARGEST_LABEL]
             for share in [0, 1]]
    cases += [(120, "500 500", [LARGEST_STROKE], 17, share) for share in [0, 1]]  # room for one latecomer
    rng = random.Random(0)
    for _ in range(12):
        sheets = f"{rng.randint(1, 500)} {rng.randint(1, 500)}"
        cases.append((rng.choice([64, 128]), sheets, rng.sample(kinds, 2), rng.randint(0, 17), rng.random()))

    failures = []
    for case in cases:
        megabytes, sheets, choices, count, share = case
        try:
            one_address_leaves_room(
                megabytes, sheets, lambda: rng.choices(choices, k=count), lambda: rng.random() < share
            )
        except AssertionError as why:
            failures.append(f"{case}: {why}")
    assert not failures, "\n".join([f"{len(failures)} of {len(cases)} failed", *failures])


def a_small_server_leaves_room():
    """Here half of what one address has is less than a sheet needs, if it keeps its last ones open."""
    for ended in [6, 12, 18, 36]:
        count = itertools.count()
        one_address_leaves_room(64, "500 500", lambda: [], lambda: next(count) >= ended)


open_sheets_can_fill_their_buffers()
a_full_server_keeps_its_students()
a_runaway_script_leaves_room()
a_class_can_share_an_address()
any_one_address_leaves_room()
a_small_server_leaves_room()
