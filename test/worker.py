#!/usr/bin/env python3
# Tries the built worker, $PROGRAM, with real sockets and signals. It runs in an empty folder.
import json
import os
import resource
import select
import shutil
import signal
import socket
import subprocess
import time
from concurrent.futures import ThreadPoolExecutor

PROGRAM = os.environ["PROGRAM"]


def tealots(*words, input=""):
    return subprocess.run([PROGRAM, *words], input=input, capture_output=True, text=True, timeout=60)


def start_worker(open_files=1024):
    worker = subprocess.Popen(
        [PROGRAM, "run", "f"],
        stdout=open("orders", "a"),
        stderr=open("log", "w"),
        preexec_fn=lambda: resource.setrlimit(resource.RLIMIT_NOFILE, (open_files, open_files)),
    )
    for _ in range(200):
        if tealots("send", "f", "hello").returncode == 3:
            return worker
        time.sleep(0.05)
    worker.kill()
    raise SystemExit("the worker didn't start")


def connect():
    station = socket.socket(socket.AF_UNIX)
    station.settimeout(30)
    station.connect("f/socket")
    return station


def is_dropped(station):
    poll = select.poll()
    poll.register(station, select.POLLHUP)
    return bool(poll.poll(0))


def ask(station, report):
    station.sendall(report + b"\n")
    return station.recv(1000)


# Nothing else should have been logged.
def drops_logged():
    with open("log") as log:
        lines = log.readlines()
    assert all(line.startswith("dropped a station") for line in lines), lines
    return len(lines)


def send_baskets(plot):
    return tealots("send", "f", input="".join(f"basket {plot}-{n} {plot} 1000\n" for n in range(25)))


os.mkdir("f")
with open("f/layout.json", "w") as file:
    json.dump({"troughs": ["T1", "T2"], "trough_grams": 20000, "rollers": ["R1"], "dryers": ["D1"]}, file)

plots = ["P1", "P2", "P3", "P4"]
worker = start_worker()
try:
    # One station stalls halfway through a weight, and then dies. That basket mustn't be taken.
    stalled = connect()
    stalled.sendall(b"basket B1 P9 12")
    with ThreadPoolExecutor(len(plots)) as pool:
        for answer in pool.map(send_baskets, plots):
            assert answer.stdout == "ok\n" * 25, answer
    stalled.shutdown(socket.SHUT_WR)
    assert stalled.recv(100) == b""

    assert tealots("run", "f").returncode == 1
    worker.kill()
    worker.wait()
    worker = start_worker()
    assert send_baskets("P1").stdout.count("is already here") == 25

    accounts = [line.split()[:2] for line in tealots("status", "f").stdout.splitlines() if line[:1] == "P"]
    assert accounts[1:] == [[plot, "25,000"] for plot in plots], accounts

    # There's room for 512. The first nine make way for the last eight, and for `send`.
    began = time.monotonic()
    silent = [connect() for _ in range(520)]
    answer = tealots("send", "f", "basket", "B1", "P1", "14000")
    assert (answer.returncode, answer.stdout) == (0, "ok\n"), answer
    assert time.monotonic() - began >= 10
    assert [n for n, station in enumerate(silent) if is_dropped(station)] == list(range(9))
    assert drops_logged() == 9

    # Now there's room for 32. One station never reads its answers, so the worker's write is stuck.
    worker.kill()
    worker.wait()
    worker = start_worker(open_files=64)
    deaf = connect()
    deaf.sendall(b"x\n" * 20000)
    time.sleep(2)
    scale = connect()
    assert ask(scale, b"basket B2 P8 700") == b"ok\n"
    gate, *silent = [connect() for _ in range(30)]
    time.sleep(11)
    scale.sendall(b"basket B3 P8 12")
    assert drops_logged() == 0

    newcomers = [connect(), connect()]
    for station in newcomers:
        assert ask(station, b"delay R1 0") == b"ok\n"
    assert is_dropped(deaf) and is_dropped(scale) and not is_dropped(gate)

    # The gate is next to go, but it speaks while the worker is held up, and so isn't silent.
    worker.send_signal(signal.SIGSTOP)
    os.waitpid(worker.pid, os.WUNTRACED)
    late = connect()
    gate.sendall(b"basket B4 P8 50\n")
    worker.send_signal(signal.SIGCONT)
    assert gate.recv(100) == b"ok\n" and ask(late, b"delay R1 0") == b"ok\n"
    assert not is_dropped(gate) and is_dropped(silent[0])
    assert drops_logged() == 3
    assert tealots("status", "f").stdout.splitlines()[-1].split()[:2] == ["P8", "750"]

    # Two stations hang up with answers unread, which resets their connections. It's while the worker
    # is held up and has no room, and they're next to go. One had left the worker's write stuck.
    worker.kill()
    worker.wait()
    worker = start_worker(open_files=64)
    deaf = connect()
    deaf.sendall(b"x\n" * 2000 + b"basket B5 P9 1\n")
    hasty = connect()
    hasty.sendall(b"basket B6 P9 20\n")
    time.sleep(2)
    silent = [connect() for _ in range(30)]
    time.sleep(11)
    worker.send_signal(signal.SIGSTOP)
    os.waitpid(worker.pid, os.WUNTRACED)
    newcomers = [connect(), connect()]
    hasty.sendall(b"basket B7 P9 3\ncorrect B7 30\ncorrect B7 300\nbasket B8 P9 40")
    deaf.close()
    hasty.close()
    worker.send_signal(signal.SIGCONT)
    for _ in range(200):
        account = tealots("status", "f").stdout.splitlines()[-1].split()[:2]
        if account == ["P9", "321"]:
            break
        time.sleep(0.1)
    assert account == ["P9", "321"], account

    # A copy takes the folder's place. The worker stops rather than save its next report there.
    os.rename("f", "old")
    shutil.copytree("old", "f", ignore=shutil.ignore_patterns("socket", ".*"))
    copied = tealots("status", "f").stdout
    assert tealots("send", "old", "discard", "L1", "mould").returncode == 1
    assert worker.wait(30) == 1
    assert sorted(os.listdir("f")) == ["layout.json", "state"] and tealots("status", "f").stdout == copied
finally:
    worker.kill()
    worker.wait()
