#!/usr/bin/env python3
# Runs the built server until its memory is short, which a simulated server's never is.
import contextlib
import os
import socket
import subprocess

PORT = int(os.environ["PORT"])
LARGEST_STROKE = "label 0 100 49 BB"  # It has 2,056 cells, just past where a set's memory grows.
REFUSAL = "error too_many_sheets there's no room for another sheet, so try later"
BUSY = "error busy the server is full, so try later"


@contextlib.contextmanager
def server(megabytes):
    """It runs in real time, so that the buffers stay full."""
    process = subprocess.Popen(
        [os.environ["PROGRAM"], "--listen", f"127.0.0.1:{PORT}"],
        stdout=subprocess.PIPE,
        env={**os.environ, "STET_MEMORY": f"{megabytes}M"},
    )
    try:
        assert process.stdout.readline().startswith(b"listening on")
        yield
    finally:
        process.terminate()
        assert process.wait(10) == 0


class Client:
    def __init__(self, address=1):
        source = (f"127.0.{address // 256}.{address % 256}", 0)
        self.socket = socket.create_connection(("127.0.0.1", PORT), timeout=60, source_address=source)
        self.replies = self.socket.makefile()

    def ask(self, *commands):
        """Sends the commands at once, and returns the first line of each one's reply."""
        self.socket.sendall("".join(line + "\n" for line in commands).encode())
        return [self.replies.readline().strip() for _ in commands]

    def open(self):
        """Returns the new sheet's id, or None if there's no room."""
        [reply] = self.ask("open 500 500")
        assert reply.startswith("ok ") or reply == REFUSAL, reply
        return None if reply == REFUSAL else reply[3:]

    def hang_up(self):
        """Returns once the server has ended the connection, and so its sheet."""
        self.socket.shutdown(socket.SHUT_WR)
        assert self.replies.read() == ""


def open_until_refused():
    """Returns the students who got a sheet, with their ids, and the one who didn't."""
    students = []
    while sheet := (student := Client()).open():
        students.append((student, sheet))
        assert len(students) < 200, "that's more paper than fits in memory"
    return students, student


@server(64)
def open_sheets_can_fill_their_buffers():
    students, latecomer = open_until_refused()
    assert len(students) >= 10, len(students)
    assert latecomer.ask("line 0 0 1 1")[0].startswith("error no_sheet ")

    # Whoever got a sheet can fill its buffer with the largest strokes, and so can all the others.
    for student, _ in students:
        assert student.ask(*[LARGEST_STROKE] * 17) == ["ok"] * 17

    for _, sheet in students:
        assert " accepted=17 " in latecomer.ask(f"status {sheet}")[0]
    assert latecomer.open() is None

    # A sheet that has ended needs no room to grow, so someone else can have that.
    for student, _ in students:
        student.hang_up()
    assert latecomer.open()
    assert latecomer.ask("line 0 0 1 1", "finish", "fetch") == ["ok", "ok", "ok 500 500"]


@server(64)
def a_full_server_keeps_its_students():
    student = Client()
    assert student.open()

    watchers = []
    while True:
        watchers.append(Client(address=2 + len(watchers)))
        [reply] = watchers[-1].ask("status")
        if not reply.startswith("error no_sheet "):
            break
        assert len(watchers) < 500, "that's more connections than fit in memory"

    assert reply == BUSY and watchers[-1].replies.read() == "", reply
    assert len(watchers) > 200, len(watchers)
    assert student.ask("line 0 0 1 1") == ["ok"]


@server(64)
def a_runaway_script_leaves_room():
    for _ in range(1000):
        runaway = Client()
        if not runaway.open():
            break
        runaway.hang_up()

    assert Client(address=2).open(), "one address took all the room"


open_sheets_can_fill_their_buffers()
a_full_server_keeps_its_students()
a_runaway_script_leaves_room()
