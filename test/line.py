#!/usr/bin/env python3
"""Runs the built server on real sockets: a busy line, a kill, and the largest routes and histories."""
import json
import os
import select
import socket
import subprocess
import time
from concurrent.futures import ThreadPoolExecutor

PORT = int(os.environ["PORT"])
BOARDS = int(os.environ.get("BOARDS", 400))


def longest(word):
    return word.ljust(64, "x")


SMALL = {
    "name": "small", "version": 1, "serial_prefix": "S", "max_oven_passes": 1,
    "quarantine": "review", "shipping": "dock",
    "steps": [
        {"name": "reflow", "station": "oven", "oven": True},
        {"name": "test", "station": "tester"},
        {"name": "pack", "station": "packing"},
    ],
    "repairs": [{"name": "swap", "station": "rework", "voids": ["test"]}],
}

BENCH = longest("bench")
STEPS = [longest(f"step{i}") for i in range(199)]
REPAIR = longest("repair")

# Its replies are the longest that there can be, once the repair has voided every step.
LARGEST = {
    **SMALL, "name": longest("largest"), "serial_prefix": "L",
    "steps": [{"name": name, "station": BENCH} for name in STEPS],
    "repairs": [{"name": REPAIR, "station": BENCH, "voids": STEPS}],
}

# Each of its ovens voids every test.
HOTTEST = {
    **SMALL, "name": "hottest", "serial_prefix": "H", "max_oven_passes": 101, "repairs": [],
    "steps": [
        *({"name": name, "station": BENCH, "oven": True, "voids": STEPS[100:]} for name in STEPS[:100]),
        *({"name": name, "station": BENCH} for name in STEPS[100:]),
    ],
}

# It has the most failures to count before a board is stopped.
MOST_PATIENT = {
    **LARGEST, "name": "most-patient", "serial_prefix": "P",
    "steps": [{**step, "max_failures": 998} for step in LARGEST["steps"]],
}

# It has the most to check before a repair's visit can lapse.
HASTIEST = {
    **SMALL, "name": "hastiest", "serial_prefix": "V", "visit_seconds": 1,
    "steps": [{"name": name, "station": BENCH} for name in STEPS[:100]],
    "repairs": [{"name": name, "station": "rework", "voids": STEPS[:100]} for name in [*STEPS[100:], REPAIR]],
}


def start():
    arguments = ["--listen", f"127.0.0.1:{PORT}", "--routes", "routes.json", "--data", "data"]
    server = subprocess.Popen([os.environ["PROGRAM"], *arguments], stdout=subprocess.PIPE)
    if not (select.select([server.stdout], [], [], 60)[0] and server.stdout.readline()):
        server.kill()
        raise SystemExit("the server didn't start")
    return server


def send(request, copies=1):
    """Sends a request until it's answered, as a station does, and returns the reply's lines."""
    with socket.socket(socket.AF_INET, socket.SOCK_DGRAM) as station:
        station.connect(("127.0.0.1", PORT))
        station.settimeout(2)
        for _ in range(10):
            for _ in range(copies):
                station.send(request.encode(errors="surrogateescape"))
            try:
                while True:
                    lines = station.recv(65536).decode().splitlines()
                    # A late reply can reach a new socket that has been given an old one's port.
                    verb, *subject = lines[0].split()[:4]
                    is_for_result = verb in ("RECORDED", "ERROR")
                    if subject == request.split()[1:4] and is_for_result == request.startswith("RESULT"):
                        return lines
            except TimeoutError:
                pass
    raise SystemExit(f"no reply to {request}")


def visit(station, scan, serial, operation, copies=1):
    answer = send(f"ASK {station} {scan} {serial}")[0].split()
    assert answer[0] == "PROCEED" and operation in answer[4:], answer
    reply = send(f"RESULT {station} {scan} {serial} {operation} pass", copies)
    assert reply[0] == f"RECORDED {station} {scan} {serial}", reply


def build_and_repair(serial):
    visit("oven", "1", serial, "reflow", copies=3)
    visit("tester", "2", serial, "test")
    visit("rework", "3", serial, "swap")


def retest_and_pack(serial):
    assert send(f"ASK packing 4 {serial}") == [
        f"GOTO packing 4 {serial} tester next_step",
        "route small 1",
        "oven_passes 1 1",
        "missing test tester voided_by swap",
        "missing pack packing not_done",
    ]
    visit("tester", "5", serial, "test")
    visit("packing", "6", serial, "pack")


def for_every_board(work):
    began = time.monotonic()
    with ThreadPoolExecutor(32) as stations:
        list(stations.map(work, [f"S{i:07}" for i in range(BOARDS)]))
    print(f"{work.__name__}: {BOARDS} boards in {time.monotonic() - began:.1f} s")


def fill_history():
    serial = longest("L")
    for i, operation in enumerate(STEPS + [REPAIR] * (1000 - len(STEPS))):
        visit(BENCH, longest(str(i)), serial, operation)
    reply = send(f"ASK {BENCH} last {serial}")
    assert reply[0].endswith(" review history_full"), reply[0]
    assert reply[3:] == [f"missing {step} {BENCH} voided_by {REPAIR}" for step in STEPS]

    assert send(f"SCRAP review last {serial} 1000")[0] == f"SCRAPPED review last {serial}"
    history = send(f"LOOK {BENCH} {longest('look')} {serial} 982")
    assert history[3:-20] == ["scrapped", *reply[3:]]
    assert [line.split()[1] for line in history[-20:]] == [str(n) for n in range(982, 1002)]


def fill_with_failures():
    for i in range(1, 999):
        reply = send(f"RESULT {BENCH} {i} P1 {STEPS[-1]} fail")
        assert (reply[3] == f"stopped failures {STEPS[-1]}") == (i == 998), reply[:4]
    assert send("RELEASE review d1 P1 998")[3].startswith("missing ")


def fill_with_stops():
    serial, reason = longest("S"), longest("reason")
    visit("oven", "0", serial, "reflow")
    for total in range(1, 1000):
        subject = f"review {longest(str(total))} {serial}"
        if total % 2:
            assert send(f"STOP {subject} {reason}")[3] == f"stopped request {reason}"
        else:
            assert send(f"RELEASE {subject} {total}")[3].startswith("missing ")
    assert send(f"SCRAP review last {serial} 1000")[3] == "scrapped"
    assert send(f"LOOK review look {serial} 1000")[-2].endswith(f" STOP {reason}")


def fill_with_lapses():
    for i in range(998):
        send(f"RESULT rework {i} V1 {REPAIR} pass")
    for scan in ("first", "second"):
        assert send(f"ASK rework {scan} V1")[0].startswith("PROCEED ")
        time.sleep(1.1)
    assert send("ASK rework third V1")[0] == "GOTO rework third V1 review history_full"


def reflow_everything():
    for i, step in enumerate(STEPS):
        visit(BENCH, str(i), "H1", step)
    reply = send(f"RESULT {BENCH} again H1 {STEPS[0]} pass")
    assert reply[3:] == [f"missing {step} {BENCH} voided_by {STEPS[0]}" for step in STEPS[100:]]


def fill_with_holds():
    """Each is too long to show whole. The first has as many words as UDP can carry."""
    subject = f"{BENCH} {longest('scan')} {longest('L2')}"
    request = f"RESULT {subject} "
    reply = send(request + "\udcff " * ((65507 - len(request)) // 2))
    withdrawal = f"WITHDRAW {subject} {reply[4].split(' ', 3)[3]}"
    assert len(withdrawal.encode()) <= 1024
    assert send(withdrawal)[0] == f"WITHDRAWN {subject}"

    for i in range(999):
        reply = send(request + str(i).rjust(900, "\udcff"))
        assert reply[0] == f"ERROR {subject} malformed", reply[0]
    assert send(request)[0] == f"ERROR {subject} history_full"


def fill_with_wrong_operations():
    """One visit has all the holds that can still be withdrawn, and each operation has to be encoded."""
    subject = f"{BENCH} {longest('scan')} {longest('L3')}"
    assert send(f"ASK {subject}")[0] == f"PROCEED {subject} {STEPS[0]}"
    for i in range(801):
        reply = send(f"RESULT {subject} {i:04}{chr(0x200E) * 20} pass")
        assert reply[0] == f"ERROR {subject} unknown_operation", reply[0]
    for step in STEPS[1:]:
        reply = send(f"RESULT {subject} {step} pass")
        assert reply[0] == f"ERROR {subject} not_offered", reply[0]

    for i in range(3):
        words = reply[-len(STEPS) - 1].split(" ", 3)[3]
        assert words.startswith(f"{i:04}%E2%80%8E"), words
        reply = send(f"WITHDRAW {subject} {words}")
        assert reply[0] == f"WITHDRAWN {subject}", reply[0]
    assert send(f"WITHDRAW {subject} {STEPS[-1]} pass")[0] == f"WITHDRAWN {subject}"
    assert send(f"RESULT {subject} {STEPS[0]} pass")[0] == f"RECORDED {subject}"


with open("routes.json", "w") as file:
    json.dump([SMALL, LARGEST, HOTTEST, MOST_PATIENT, HASTIEST], file)

server = start()
try:
    for_every_board(build_and_repair)
    server.kill()
    server.wait()
    server = start()
    for_every_board(retest_and_pack)
    fill_history()
    reflow_everything()
    fill_with_holds()
    fill_with_wrong_operations()
    fill_with_failures()
    fill_with_stops()
    fill_with_lapses()
    server.terminate()
    assert server.wait(30) == 0
finally:
    server.kill()
