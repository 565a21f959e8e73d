#!/usr/bin/env python3
# Runs the built server on the longest dumps, with as many stretches, corrections and checksums as a
# map can have. It's given the program's path in PROGRAM, and a free port in PORT and URL.
import binascii
import json
import os
import subprocess
import time
import urllib.error
import urllib.request
from concurrent.futures import ThreadPoolExecutor

LENGTH = 1 << 20
BOARDS = int(os.environ.get("BOARDS", 40))
OWNER = {"name": "owner", "password": "a long password"}
token = ""


def start():
    env = os.environ | {"OWNER_NAME": OWNER["name"], "OWNER_PASSWORD": OWNER["password"]}
    server = subprocess.Popen([os.environ["PROGRAM"]], env=env, stdout=subprocess.PIPE)
    assert server.stdout.readline(), "the server didn't start"
    return server


def call(path, body=None, expected=200):
    headers = {"authorization": f"Bearer {token}"} if token else {}
    if isinstance(body, dict):
        body, headers["content-type"] = json.dumps(body).encode(), "application/json"
    request = urllib.request.Request(os.environ["URL"] + path, body, headers)
    try:
        reply = urllib.request.urlopen(request)
    except urllib.error.HTTPError as refusal:
        reply = refusal
    contents = reply.read()
    assert reply.status == expected, (path, reply.status, contents[:200])
    return contents


def timed(path, body=None, expected=200):
    began = time.monotonic()
    contents = call(path, body, expected)
    print(f"{path}: {len(contents)} bytes in {time.monotonic() - began:.2f} s")
    return json.loads(contents)


def upload(condition, contents, model="big", serial=""):
    labels = f"model={model}&condition={condition}&serial={serial}"
    return json.loads(call(f"/dumps?{labels}", contents, 201))["id"]


# Every even byte is fixed, and every odd one belongs to the unit.
def board(number, fixed=b"F"):
    return (fixed + bytes([number % 256])) * (LENGTH // 2 - 1) + fixed + bytes([number // 256])


# A sealed dump ends in 32 checksums, each of nearly all that comes before them.
END = LENGTH - 4 * 32
CHECKSUMS = [{"method": "crc32", "start": n, "end": END, "at": END + 4 * n} for n in range(32)]


def sealed(contents):
    body = contents[-END:]
    return body + b"".join(binascii.crc32(body[n:]).to_bytes(4, "big") for n in range(32))


def try_most_checksums():
    path = f"/maps/sealed/{LENGTH}"
    for number in range(BOARDS):
        upload("healthy", sealed(board(number)), "sealed")
    blank = upload("healthy", b"\xff" * LENGTH, "sealed")
    refusal = timed(f"{path}/checksums", CHECKSUMS[1], 409)
    assert refusal["error"] == "drops_evidence" and blank in refusal["message"]
    allowed = [checksum | {"allow_failing": True} for checksum in CHECKSUMS[1:]]
    with ThreadPoolExecutor(2) as pool:
        list(pool.map(lambda checksum: call(f"{path}/checksums", checksum, 201), allowed))
    timed(f"{path}/checksums", CHECKSUMS[0], 201)
    timed(f"{path}/corrections", {"start": 1, "end": 2, "kind": "unit"}, 201)
    learned = timed(path)
    assert learned["boards"] == BOARDS and learned["failing"] == [blank]

    sound = sealed(board(50_000, fixed=b"?"))
    repair = timed("/repairs", {"damaged": upload("damaged", sound, "sealed")}, 201)
    assert call(repair["file"]) == sound and len(repair["unjudged"]) >= END // 2 - 1
    assert [checksum["passes"] for checksum in repair["checksums"]] == [True] * 32
    refusal = timed("/repairs", {"damaged": upload("damaged", board(50_000), "sealed")}, 409)
    assert learned["checksums"][0]["id"] in refusal["message"]


# The longest labels, on the longest dump. Labeling it repaired withdraws each of its copies.
def try_relabeling():
    copies = [upload("healthy", board(58_000), "mistyped") for _ in range(BOARDS)]
    labels = {"model": "M" * 100, "serial": "S" * 100, "condition": "repaired"}
    new = timed(f"/dumps/{copies[0]}/relabel", labels, 201)
    assert labels.items() <= new.items() and call(f"/dumps/{new['id']}/file") == board(58_000)
    assert json.loads(call(f"/maps/mistyped/{LENGTH}"))["evidence"] == []
    refusal = timed(f"/dumps/{copies[1]}/relabel", {"serial": "S" * 65_000}, 400)
    assert refusal["field"] == "serial"
    assert new["id"] in timed(f"/dumps/{copies[0]}/relabel", labels, 409)["message"]


server = start()
try:
    token = json.loads(call("/login", OWNER))["token"]
    for number in range(BOARDS - 1):
        upload("healthy", board(number))
    upload("healthy", board(60_000))
    damaged = upload("damaged", board(50_000, fixed=b"?"))
    call("/dumps?model=big&condition=healthy", bytes(LENGTH + 1), 413)
    crowded = "/dumps?model=big&condition=healthy" + "&x" * 15_000
    for body in [board(0), None]:
        assert json.loads(call(crowded, body, 400))["field"] == "x"
        refusal = json.loads(call("/dumps?condition=healthy&model=big" + "+" * 30_000, body, 400))
        assert refusal["error"] == "ambiguous_plus"

    learned = timed(f"/maps/big/{LENGTH}")
    assert learned["boards"] == BOARDS
    assert len(learned["fixed"]) == len(learned["unit"]) == LENGTH // 2
    repair = timed("/repairs", {"damaged": damaged}, 201)
    assert len(repair["changed"]) == LENGTH // 2 and repair["unjudged"] == []

    server.kill()
    server.wait()
    server = start()
    assert timed(f"/repairs/{repair['id']}") == repair
    assert call(repair["file"]) == board(50_000)
    assert call(f"/dumps/{damaged}/file") == board(50_000, fixed=b"?")

    for _ in range(1000):
        correction = {"start": 0, "end": LENGTH, "kind": "unknown", "reason": "x" * 2000}
        call(f"/maps/big/{LENGTH}/corrections", correction, 201)
    assert len(timed(f"/maps/big/{LENGTH}")["corrections"]) == 1000
    assert timed("/repairs", {"damaged": damaged}, 201)["unjudged"] == [{"start": 0, "end": LENGTH}]

    twin = upload("healthy", board(55_000))
    refusal = timed("/repairs", {"damaged": upload("damaged", board(55_000))}, 409)
    assert refusal["error"] == "still_evidence" and twin in refusal["message"]

    read = upload("healthy", board(56_000), serial="S" * 100)
    same_board = {"damaged": upload("damaged", board(57_000), serial="S" * 100)}
    refusal = timed("/repairs", same_board, 409)
    assert refusal["error"] == "same_board" and read in refusal["message"]
    assert timed("/repairs", same_board | {"allow_same_board": True}, 201)["donor"] == read

    try_most_checksums()
    try_relabeling()
    server.terminate()
    assert server.wait(30) == 0
finally:
    server.kill()
