#!/usr/bin/env python3
# Runs the built server with the examples, a class of students and the largest requests that it allows.
import os
import random
import re
import socket
import subprocess
import textwrap
import threading
import time
from concurrent.futures import ThreadPoolExecutor

PORT = int(os.environ["PORT"])
PROJECT = os.path.join(os.path.dirname(__file__), "..")
PENS = {"black": "k", "red": "r", "green": "g", "blue": "b"}


def talk(commands, source="127.0.0.1"):
    """Streams the commands without waiting, and returns the lines that come back."""
    with socket.create_connection(("127.0.0.1", PORT), timeout=120, source_address=(source, 0)) as client:
        def write():
            client.sendall("".join(line + "\n" for line in commands).encode())
            client.shutdown(socket.SHUT_WR)

        writer = threading.Thread(target=write)
        writer.start()
        lines = client.makefile().read().splitlines()
        writer.join()
    return [line for line in lines if line != "pause"]


def plot(commands, strokes):
    replies = talk(["open 500 500", *commands, "finish", "status", "fetch"])
    assert replies[1:-502] == ["ok"] * (len(commands) + 1), set(replies[1:-502])
    done = f"ok finished accepted={strokes} buffered=0 drawn={strokes} "
    assert replies[-502].startswith(done), replies[-502]
    assert replies[-501] == "ok 500 500"
    return replies[-500:]


def student(seed):
    """Draws rows and columns from far off the paper, and checks every cell of the sheet."""
    rng = random.Random(seed)
    expected = [["."] * 500 for _ in range(500)]
    commands = ["window 10 20 489 479"]
    for _ in range(200):
        pen, at = rng.choice(list(PENS)), rng.randrange(500)
        if rng.random() < 0.5:
            line, cells = f"line -1e9 {at} 1e9 {at}", [(x, at) for x in range(500)]
        else:
            line, cells = f"line {at} 1e9 {at} -1e9", [(at, y) for y in range(500)]
        commands += [f"pen {pen}", line]
        for x, y in cells:
            if 10 <= x <= 489 and 20 <= y <= 479:
                expected[499 - y][x] = PENS[pen]
    assert plot(commands, 200) == ["".join(row) for row in expected], f"seed {seed}"


def bad_starts():
    """The exit code is 2 for a bad option, and 1 for a port that's in use, as this one is."""
    listen = ["--listen", f"127.0.0.1:{PORT}"]
    for options, code in [([*listen, "--speed", "0"], 2), ([*listen, "--speed", "1001"], 2), ([], 2), (listen, 1)]:
        ended = subprocess.run([os.environ["PROGRAM"], *options], capture_output=True, timeout=60)
        assert ended.returncode == code, ended


def readme_example():
    """It runs as shown, apart from the port and the sheet's id."""
    with open(os.path.join(PROJECT, "README.md"), encoding="utf-8") as file:
        blocks = re.findall(r"(?m)(?:^    .*\n)+", file.read())
    _, command, shown = [textwrap.dedent(block) for block in blocks[:3]]
    printed = subprocess.check_output(command.replace("7475", str(PORT)), shell=True, cwd=PROJECT, text=True, timeout=60)
    assert re.fullmatch("ok [0-9a-f]{32}", printed.splitlines()[0]), printed
    assert printed.splitlines()[1:] == shown.splitlines()[1:], printed


def larger_example():
    with open(os.path.join(PROJECT, "examples", "graph.txt"), encoding="utf-8") as file:
        replies = talk(file.read().splitlines())
    assert not any(reply.startswith("error") for reply in replies)
    assert replies[-143] == "ok finished accepted=9 buffered=0 drawn=9 pen_changes=3 wet=0"
    assert set("".join(replies[-141:])) == set(".krb")


def whole_class():
    with ThreadPoolExecutor(30) as pool:
        list(pool.map(student, range(30)))


def largest_strokes():
    """No two strokes cross, so the plotter has to compare every cell of every pair."""
    commands = []
    for i in range(50):
        commands += [f"pen {list(PENS)[i % 4]}", f"label 0 {i * 10 + 2} 1 ".ljust(1024, "#")]
    for i in range(50):
        commands += [f"pen {list(PENS)[i % 4]}", f"arc 250 250 {249 - 3 * i} -360 360"]
    commands += ["arc 250 -4e8 400000250 0 360", "label -3000 50 50 ".ljust(1024, "@")]
    assert set("".join(plot(commands, 102))) == set(".krgb")


def longest_numbers():
    """Full lines of digits, at both extremes of size, and the last digit decides the cell."""
    tiny = "1." + "7" * 494 + "e-323"
    commands = [f"scale -{tiny} -{tiny} 1e308 1e308"]
    commands += [f"line {tiny} {tiny} 0 0", f"arc {tiny} 0 {tiny} 0 360"] * 300
    commands += [f"label -1e308 {tiny} 1 ."] * 300
    commands += ["scale -1 -1 1 1", "pen red", f"line -1e-323 0.{'0' * 999} -1e-323 0"]
    commands += ["scale 0 0 2 2", "pen blue", f"arc 1 0.{'9' * 1000} 0 0 0"]
    assert max(len(command) for command in commands) <= 1024
    rows = plot(commands, 902)[::-1]
    marks = {(x, y): ink for y, row in enumerate(rows) for x, ink in enumerate(row) if ink != "."}
    assert marks == {(0, 0): "k", (249, 250): "r", (250, 249): "b"}, marks


def graph(formula, source="127.0.0.4", style="solid"):
    return talk(["open 500 500", "scale -10 -10 10 10", f"style {style}", f"graph {formula}"], source)[3]


def largest_graphs():
    """Each fills a band of 20 rows, so the plotter has to compare every cell of every pair."""
    commands = []
    for i in range(25):
        commands += [f"pen {list(PENS)[i % 4]}", f"graph {20 * i + 9.5} + 9.5sin(20x)"]
    assert plot(commands, 25)[::-1] == ["krgb"[y // 20 % 4] * 500 for y in range(500)]


def hardest_formulas():
    """These are the longest, the deepest and the slowest."""
    for formula in ["(" * 508 + "x" + ")" * 508, "-" * 1017 + "x", "x" * 1018, "9" * 1018, "9^999/" * 169 + "x"]:
        assert graph(formula) == "ok", formula
    for formula in ["1/sin(x)-1/tan(x)", "(1-cos(2x))/sin(x)^2", "1/cos(x)^2-tan(x)^2", "x^(1/x)"]:
        assert graph(formula) == "ok", formula

    # These have the most exponentials, the most factors and the highest powers to respell.
    exponentials = [f"{n}^x" for n in range(2, 170)]
    for formula in ["*".join(exponentials), "-" * 500 + f"({'*'.join(exponentials[:11])})"]:
        assert graph(f"{formula} from -1 to 1") == "ok", formula
    assert graph("(" * 150 + "1/x" + ")^-63" * 150 + " from -1 to 1").startswith("error too_detailed ")

    for formula in ["sin(" * 203 + "x" + ")" * 203, "x^63-" * 200 + "sin(1/x)cos(1/x)"]:
        assert graph(formula).startswith("error too_detailed "), formula
    assert graph("(" * 1018).startswith("error bad_formula at 1025 ")


def limit_on_work():
    """Dozens of poles that cancel are just over it, and so are very many waves."""
    identity = "graph 1/sin(x)^2-1/tan(x)^2"
    replies = talk(["open 500 500", "scale -100 -10 100 10", identity, "scale -75 -10 75 10", identity,
                    "finish", "status", "fetch"])
    assert replies[2].startswith("error too_detailed ") and replies[3:6] == ["ok"] * 3, replies[:6]
    assert replies[6].startswith("ok finished accepted=1 "), replies[6]
    assert replies[-500:][::-1] == [("k" if y == 274 else ".") * 500 for y in range(500)]

    assert graph("sin(500x)^2/(x-11)+cos(500x)^2/(x-12)").startswith("error too_detailed ")


def largest_dashed_strokes():
    """The graphs of 10,000 cells are steep, so each of their rows is all ink or all gap."""
    commands = ["style dashed"]
    for i in range(25):
        commands += [f"pen {list(PENS)[i % 4]}", f"graph {20 * i + 9.5} + 9.5sin(20x)"]
    rows = plot(commands, 25)[::-1]
    for y, row in enumerate(rows):
        if 2 <= y % 20 < 18:  # The others have the curve's turns.
            assert row == ("krgb"[y // 20 % 4] if y % 6 < 4 else ".") * 500, y

    rows = plot(["style dashed", "line -1e9 0 1e9 0", "arc 250 -999999999750 1e12 89.99 0.02"], 2)[::-1]
    assert rows[0] == ("..kkkk" * 84)[:500] and rows[250] == ("kkkk.." * 84)[:500]

    for formula in ["(" * 508 + "x" + ")" * 508, "x" * 1018, "9^999/" * 169 + "x", "1/cos(x)^2-tan(x)^2",
                    "sin(" * 90 + "x" + ")" * 90]:
        assert graph(formula, style="dashed") == "ok", formula


def slow_graphs_hold_up_nobody():
    """These take all the work that's allowed. Meanwhile, another student draws a whole sheet."""
    with ThreadPoolExecutor(6) as pool:
        slow = [pool.submit(graph, "sin(1/x)cos(1/x)") for _ in range(6)]
        time.sleep(0.1)
        replies = talk(["open 3 1", "graph 0", "finish", "fetch"], "127.0.0.5")
        assert replies[-1] == "kkk" and not any(reply.done() for reply in slow)
        assert all(reply.result().startswith("error too_detailed ") for reply in slow)


def long_session():
    """What one connection adds to the shared sheets mustn't count against its own memory."""
    commands = ["open 500 500", "line 0 0 499 499", "finish", "fetch"] * 100
    commands += ["open 500 500"] + [f"line {i % 500} 0 {i % 500} 9" for i in range(20_000)]
    replies = talk(commands + ["finish", "status"])
    assert replies.count("ok 500 500") == 100
    assert replies[-1] == "ok finished accepted=20000 buffered=0 drawn=20000 pen_changes=1 wet=0"


def hang_ups():
    """On a real socket, a last `finish` arrives together with the news that the client has gone."""
    for last_words, mark in [(b"finish\n", ""), (b"", " cut_short=yes"), (b"#" * 2000, " cut_short=yes")] * 10:
        with socket.create_connection(("127.0.0.1", PORT), timeout=120, source_address=("127.0.0.3", 0)) as client:
            client.sendall(b"open 5 1\nline 0 0 1 0\n")
            with client.makefile() as replies:
                sheet = replies.readline().split()[1]
                assert replies.readline() == "ok\n"
            client.sendall(last_words)

        deadline = time.monotonic() + 60
        while not (status := talk([f"status {sheet}"])[0]).startswith("ok finished "):
            assert time.monotonic() < deadline and (mark or "cut_short" not in status), status
        assert status == "ok finished accepted=1 buffered=0 drawn=1 pen_changes=1 wet=0" + mark, status


def most_sheets():
    """This has an address to itself, so that it gets all 1000 of that address's sheets."""
    commands = ["open 500 500"] + ["line 0 0 499 499"] * 16
    replies = [talk(commands, "127.0.0.6")[0].split()[:2] for _ in range(1001)]
    assert all(reply[0] == "ok" for reply in replies[:-1])
    assert replies[-1] == ["error", "too_many_sheets"]
    assert talk(["open 1 1"], source="127.0.0.2")[0].startswith("ok "), "another address has room"


command = [os.environ["PROGRAM"], "--listen", f"127.0.0.1:{PORT}", "--speed", "1000"]
server = subprocess.Popen(command, stdout=subprocess.PIPE)
try:
    assert server.stdout.readline().startswith(b"listening on")
    for check in [bad_starts, readme_example, larger_example, whole_class, largest_strokes, longest_numbers,
                  largest_graphs, hardest_formulas, limit_on_work, largest_dashed_strokes,
                  slow_graphs_hold_up_nobody, long_session, hang_ups, most_sheets]:
        began = time.monotonic()
        check()
        print(f"{check.__name__}: {time.monotonic() - began:.1f} s")
finally:
    server.terminate()
    assert server.wait(10) == 0
