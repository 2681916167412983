#!/usr/bin/env python3
# Tries the built worker, $PROGRAM, with real sockets and signals. It runs in an empty folder.
import json
import os
import socket
import subprocess
import time
from concurrent.futures import ThreadPoolExecutor

PROGRAM = os.environ["PROGRAM"]


def tealots(*words, input=""):
    return subprocess.run([PROGRAM, *words], input=input, capture_output=True, text=True, timeout=60)


def start_worker():
    worker = subprocess.Popen([PROGRAM, "run", "f"], stdout=open("orders", "a"))
    for _ in range(200):
        if tealots("send", "f", "hello").returncode == 3:
            return worker
        time.sleep(0.05)
    worker.kill()
    raise SystemExit("the worker didn't start")


def connect():
    station = socket.socket(socket.AF_UNIX)
    station.settimeout(30)
    station.connect("f/socket")
    return station


def send_baskets(plot):
    return tealots("send", "f", input="".join(f"basket {plot}-{n} {plot} 1000\n" for n in range(25)))


os.mkdir("f")
with open("f/layout.json", "w") as file:
    json.dump({"troughs": ["T1", "T2"], "trough_grams": 20000, "rollers": ["R1"], "dryers": ["D1"]}, file)

plots = ["P1", "P2", "P3", "P4"]
worker = start_worker()
try:
    # One station stalls halfway through a weight, and then dies. That basket mustn't be taken.
    stalled = connect()
    stalled.sendall(b"basket B1 P9 12")
    with ThreadPoolExecutor(len(plots)) as pool:
        for answer in pool.map(send_baskets, plots):
            assert answer.stdout == "ok\n" * 25, answer
    stalled.shutdown(socket.SHUT_WR)
    assert stalled.recv(100) == b""

    assert tealots("run", "f").returncode == 1
    worker.kill()
    worker.wait()
    worker = start_worker()
    assert send_baskets("P1").stdout.count("is already here") == 25

    accounts = [line.split()[:2] for line in tealots("status", "f").stdout.splitlines() if line[:1] == "P"]
    assert accounts[1:] == [[plot, "25,000"] for plot in plots], accounts
finally:
    worker.kill()
    worker.wait()
