#!/usr/bin/env python3
# One companion in a folder of 5,000 exports, which keep being replaced.
import os, re, subprocess, sys, time
from pathlib import Path

COUNT = 5000
MAX_MEGABYTES = 100


def files(day):
    return [Path(f"share/{day}-{n}.csv") for n in range(COUNT)]


def delete_first(old, new):
    for file in old: file.unlink()
    for file in new: file.touch()


def one_by_one(old, new):
    for before, after in zip(old, new):
        draft = after.with_suffix(".tmp")
        draft.touch()
        draft.rename(after)
        before.unlink()


def rename(old, new):
    for before, after in zip(old, new): before.rename(after)


def by_way_of_an_archive(old, new):
    os.mkdir("share/archive")
    time.sleep(0.5)
    archived = [Path("share/archive", file.name) for file in old]
    rename(old, archived)
    time.sleep(0.5)
    delete_first(archived, new)
    os.rmdir("share/archive")


WAYS = [
    ("tue", delete_first),
    ("wed", delete_first),
    ("thu", one_by_one),
    ("fri", rename),
    ("sat", by_way_of_an_archive),
]


def board():
    page = Path("desk/status.txt")
    return page.read_text() if page.exists() else ""


def await_that(what, is_so):
    deadline = time.monotonic() + 60
    while True:
        is_done = is_so()
        status = Path(f"/proc/{watcher.pid}/status").read_text()
        megabytes = int(re.search(r"VmHWM:\s*(\d+)", status)[1]) // 1000
        if megabytes >= MAX_MEGABYTES: sys.exit(f"it took {megabytes} MB before {what}")
        if is_done: return
        if time.monotonic() > deadline: sys.exit(f"gave up waiting until {what}")
        time.sleep(0.05)


def shows_only(day):
    lines = re.findall(r"^(\S+): (\w+)", board(), re.MULTILINE)
    return set(lines) == {("mon-0.csv", "open")} | {(file.name, "uncertain") for file in files(day)}


os.mkdir("share")
for file in files("mon") + [Path("share/~$mon-0.csv")]: file.touch()
command = [os.environ["PROGRAM"], *"watch share --desk desk --quiet 2s --poll 100ms".split()]
watcher = subprocess.Popen(command, stderr=subprocess.DEVNULL)
try:
    await_that("mon-0.csv is open", lambda: "mon-0.csv: open" in board())
    before = "mon"
    for day, replace in WAYS:
        replace(files(before), files(day))
        await_that(f"the board has just the {day} files", lambda: shows_only(day))
        before = day

    os.remove("share/~$mon-0.csv")
    Path("desk/requests/Ann.txt").write_text(f"{before}-7.csv")
    await_that("Ann has the turn", Path("desk/notices/Your turn - Ann.txt").exists)
finally:
    watcher.kill()
