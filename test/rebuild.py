#!/usr/bin/env python3
"""Damages an archive on a real disk, surveys it with $PROGRAM, and follows the recipe, first by
hand and then with $PROGRAM."""
import hashlib
import json
import os
import random
import subprocess
import time

BLOCK = 4096
REPLICAS = ["a", "b", "c"]
rng = random.Random(1)
originals = {}


def write(replica, path, contents):
    full = os.path.join(replica, path)
    os.makedirs(os.path.dirname(full), exist_ok=True)
    with open(full, "wb") as file:
        file.write(contents)
    os.utime(full, (1_000_000_000, 1_000_000_000))


def add_image(path, size, replicas=REPLICAS):
    originals[path] = rng.randbytes(size)
    for replica in replicas:
        write(replica, path, originals[path])
    return originals[path]


def damage(image, block):
    """Flips a bit in the block, blanks it or fills it with junk."""
    start = block * BLOCK
    flipped = bytes([image[start] ^ 4])
    patch = rng.choice([flipped, bytes(BLOCK), rng.randbytes(BLOCK)])
    image[start : start + len(patch)] = patch


def rebuild(entry, path):
    """Returns the bytes that the recipe settles, and the ranges that it doesn't."""
    rebuilt, unsettled, at = bytearray(), [], 0
    for part in entry["ranges"]:
        assert part["offset"] == at and part["length"] > 0, entry
        at += part["length"]
        if "unsettled" in part:
            unsettled.append((part["offset"], part["length"], part["unsettled"]))
            continue
        with open(os.path.join(part["source"], path), "rb") as source:
            source.seek(part["offset"])
            piece = source.read(part["length"])
        assert hashlib.sha256(piece).hexdigest() == part["sha256"], entry
        rebuilt += piece
    assert at == entry["size"] and entry["settled"] == (not unsettled), entry
    return rebuilt, unsettled


expected_findings = {}
expected_unsettled = {}
expected_outvoted = {replica: 0 for replica in REPLICAS}

# Every copy of these is damaged, but never in the same block as another.
for number, blocks in enumerate([3, 6, 40, 257, 16_000]):
    path = f"night/{number}.fits"
    image = add_image(path, blocks * BLOCK + 123)
    bad_blocks = rng.sample(range(blocks), min(blocks, 3 + blocks // 10))
    for index, replica in enumerate(REPLICAS):
        held = bytearray(image)
        for block in bad_blocks[index::3]:
            damage(held, block)
            expected_outvoted[replica] += BLOCK
        write(replica, path, held)
    expected_findings[path] = [["damaged"]] * 3

image = add_image("calibrated.fits", 50 * BLOCK)
write("b", "calibrated.fits", bytes((byte + 3) % 256 for byte in image))
expected_findings["calibrated.fits"] = [[], ["reprocessed"], []]
expected_outvoted["b"] += len(image)

image = add_image("solved.fits", 50 * BLOCK)
write("a", "solved.fits", image[:800] + b"HISTORY plate solved".ljust(80) + image[880:])
os.utime("a/solved.fits")
expected_findings["solved.fits"] = [["reprocessed"], [], []]
expected_outvoted["a"] += BLOCK

image = add_image("cut.fits", 300 * BLOCK)
write("c", "cut.fits", image[:1_100_001])
expected_findings["cut.fits"] = [[], [], ["short"]]

add_image("links.fits", 100, replicas=["c"])
os.symlink("../c/links.fits", "a/links.fits")
os.link("c/links.fits", "b/links.fits")
expected_findings["links.fits"] = [["link"], ["unconfirmed"], ["link"]]
expected_unsettled["links.fits"] = [(0, 100, "too_few_copies")]
originals["links.fits"] = b""

# A corrupt inode can claim any length.
add_image("huge.fits", BLOCK)
os.truncate("b/huge.fits", 1 << 40)
expected_findings["huge.fits"] = [["short"], ["unconfirmed"], ["short"]]
expected_unsettled["huge.fits"] = [(BLOCK, (1 << 40) - BLOCK, "too_few_copies")]

for path in [os.fsdecode(b"caf\xe9/\xff"), "new\nline", '"quoted" \\..', "\U0010ff80\uefff", "d/" * 900 + "f"]:
    add_image(path, 10)
add_image("empty", 0)
for number in range(3000):
    add_image(f"many/{number % 30}/{number}", 100)
os.mkfifo("a/pipe")

run = subprocess.run([os.environ["PROGRAM"], *REPLICAS, "--recipe", "recipe"], capture_output=True)
assert run.returncode == 3 and not run.stderr, run

with open("recipe", encoding="utf-8") as recipe:
    lines = [json.loads(line) for line in recipe]
gaps = [line for line in lines if line["type"] == "gap"]
assert gaps == [{"type": "gap", "path": "pipe", "reason": "special_file"}], gaps

settled = {path: image for path, image in originals.items() if path not in expected_unsettled}
huge_start = originals["huge.fits"]
for entry in (line for line in lines if line["type"] == "file"):
    path = os.fsdecode(bytes.fromhex(entry["path_hex"])) if "path_hex" in entry else entry["path"]
    rebuilt, unsettled = rebuild(entry, path)
    assert rebuilt == originals.pop(path), path
    assert unsettled == expected_unsettled.get(path, []), entry
    findings = [held["findings"] for held in entry["copies"]]
    assert findings == expected_findings.get(path, [[], [], []]), (path, findings)
assert not originals, f"not in the recipe: {list(originals)}"

[row] = [line for line in run.stdout.decode().splitlines() if line.startswith("outvoted bytes")]
assert row.split()[2:] == [f"{count:,}" for count in expected_outvoted.values()], row

# The rebuild is killed while it drafts the largest file.
command = [os.environ["PROGRAM"], "rebuild", "recipe", "rescue/new"]
with subprocess.Popen(command, stdout=subprocess.DEVNULL) as first_run:
    while first_run.poll() is None and not os.path.exists("rescue/new/night/3.fits"):
        time.sleep(0.01)
    time.sleep(0.02)
    first_run.kill()

run = subprocess.run([*command, "--salvage", "parts"], capture_output=True)
assert run.returncode == 3 and not run.stderr, run
assert run.stdout.decode().splitlines()[:-1] == [
    f"salvaged     huge.fits: lacks bytes {BLOCK}-{(1 << 40) - 1}",
    "incomplete   links.fits: lacks bytes 0-99",
    "gap          pipe: special_file",
], run

for path, image in settled.items():
    with open(os.path.join("rescue/new", path), "rb") as file:
        assert file.read() == image, path
        assert not image or os.stat(file.fileno()).st_mtime == 1_000_000_000, path
found = subprocess.check_output(["find", "rescue", "parts", "-type", "f", "-print0"])
assert found.count(0) == len(settled) + 1, "there's a draft, or some other stray file"

with open("parts/huge.fits", "rb") as file:
    assert file.read(2 * BLOCK) == huge_start + bytes(BLOCK)
    assert os.stat(file.fileno()).st_size == 1 << 40

# Replica a is mounted elsewhere, and b has been cloned by a tool that didn't keep the times.
moved = os.fsdecode(b"mnt\xe9")
os.rename("a", moved)
write("clone", "solved.fits", settled["solved.fits"])
os.utime("clone/solved.fits", (1_500_000_000, 1_500_000_000))
places = ["--at", f"a={moved}", "--at=b=clone"]
run = subprocess.run([os.environ["PROGRAM"], "rebuild", *places, "recipe", "again"], capture_output=True)
assert run.returncode == 3 and not run.stderr, run
failed = [line for line in run.stdout.decode().splitlines() if line.startswith("failed")]
assert failed == ["failed       b: 5 files"], run
for path, image in settled.items():
    with open(os.path.join("again", path), "rb") as file:
        assert file.read() == image, path
assert os.stat("again/solved.fits").st_mtime == 1_500_000_000
