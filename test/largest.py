#!/usr/bin/env python3
"""Runs each command of the built server on the largest schedule that its quotas allow.

The junctions form one chain with all the places at its far end, so every name is carried through
every post, for a million lines. Then every name is steered from the chain's start, which fills the
quota of steers. With --all-names it also fills the quota of added names, which takes over a minute
and leaves the schedule the same. The test runner sets PROGRAM and PORT.
"""
import os
import socket
import subprocess
import sys
import time
from concurrent.futures import ThreadPoolExecutor

JUNCTIONS, PATHS, PLACES, ADDED_NAMES, STEERS = 2_000, 5_000, 500, 20_000, 20_000


class Console:
    def __init__(self):
        address = ("127.0.0.1", int(os.environ["PORT"]))
        self.stream = socket.create_connection(address, timeout=120).makefile("rwb")

    def say(self, command, expected="OK"):
        """Returns the reply's last indented line."""
        last = b""
        self.stream.write(command.encode() + b"\n")
        self.stream.flush()
        while (line := self.stream.readline()).startswith(b" "):
            last = line
        assert line.decode().startswith(expected), f"{command[:80]} gave {line[:200]}"
        return last.decode().strip()

    def timed(self, command, expected="OK"):
        start = time.monotonic()
        self.say(command, expected)
        print(f"{time.monotonic() - start:6.2f} s  {command.split()[0]}", flush=True)


def code(number):
    return f"{number:032}"


def enter(batches):
    """Sends each batch on its own connection, so that edits share their syncs to disk."""
    def send(batch):
        console = Console()
        for command in batch:
            console.say(command)

    with ThreadPoolExecutor(20) as pool:
        list(pool.map(send, batches))


def enter_all(commands):
    enter([commands[first::20] for first in range(20)])


def add_every_name(posts):
    additions = [f"add {code(n)}" for n in range(PLACES)]
    enter([[f"visit {code(post)}"] + additions for post in posts])


def fill_quotas(console):
    enter_all([f"junction {code(n)}" for n in range(JUNCTIONS)])
    links = [n % (JUNCTIONS - 1) for n in range(PATHS)]
    enter_all([
        f"path {code(n)} {code(link)} {code(link + 1)} 1000000 100000 {90_000 + n}"
        for n, link in enumerate(links)
    ])
    enter_all([f"place {code(n)} {code(JUNCTIONS - 1)} {n:0120}" for n in range(PLACES)])
    add_every_name(posts=[0])

    console.say("junction more", "ERR a network holds at most 2,000 junctions")
    console.say(f"path more {code(0)} {code(1)} 1", "ERR a network holds at most 5,000 paths")
    console.say(f"place more {code(0)} More", "ERR a network holds at most 500 places")
    console.timed(f"visit {code(JUNCTIONS - 2)}")
    if "--all-names" in sys.argv:
        add_every_name(posts=range(1, ADDED_NAMES // PLACES))
        console.timed(f"add {code(0)}", "ERR a network holds at most 20,000 added names")


def run_commands(console):
    for listing in ["junctions", "paths", "places", f"route {code(0)} {code(0)}", "show"]:
        console.timed(listing)
    console.timed(f"remove {code(0)}", f"ERR {code(0)} is carried")
    console.timed("schedule", "OK 1,999 plates")
    console.timed("changes", "OK 1,999 plates")
    for command in ["check", "approve"]:
        console.timed(command, "ERR can't be approved with 1,999 overfull arms")

    last_link = code(JUNCTIONS - 2)
    console.timed(f"close {last_link}", f"OK closing {last_link} would change 2,000 plates")
    console.say("x" * 4_096, "ERR unknown command")
    console.timed("confirm", "ERR there is no trial")
    console.timed(f"close {last_link}")
    console.timed("confirm")
    console.timed(f"delete path {last_link}", f"ERR path {last_link} is closed")


def steer(place, links):
    """Steers a place by the second-quickest path of each link."""
    return f"steer {code(place)} " + " ".join(code(JUNCTIONS - 1 + link) for link in links)


def split_at_quotas(console):
    """Bypasses a junction in the middle of the chain, and then puts it back by a split."""
    middle = JUNCTIONS // 2
    at_middle = [n for n in range(PATHS) if n % (JUNCTIONS - 1) in (middle - 1, middle)]
    split = f"split {code(at_middle[0])} 500000 {code(middle)} {code(at_middle[1])}"
    console.say(f"split {code(0)} 1 more more", "ERR a network holds at most 2,000 junctions")

    for n in at_middle:
        console.say(f"delete path {code(n)}")
    console.say(f"delete junction {code(middle)}")
    for n in at_middle:
        ends = f"{code(middle - 1)} {code(middle + 1)}"
        console.say(f"path {code(n)} {ends} 1000000 100000 {90_000 + n}")
    console.say(f"split {code(0)} 1 more more", "ERR a network holds at most 5,000 paths")

    console.say(f"delete path {code(at_middle[1])}")
    console.timed(split, f"OK split {code(at_middle[0])} at {code(middle)}")
    console.say("junctions", "OK 2,000 junctions")
    console.say("paths", "OK 5,000 paths")


def run_steered_commands(console):
    visit, each = f"visit {code(0)}", STEERS // PLACES
    enter([
        [visit] + [steer(place, range(each)) for place in range(first, PLACES, 20)]
        for first in range(20)
    ])

    console.timed(visit)
    console.timed(steer(0, range(each + 1)), "ERR a network holds at most 20,000 steers")
    console.timed(steer(0, range(each)))
    split_at_quotas(console)
    console.timed("steers", "OK 20,000 steers")
    console.timed(f"route {code(0)} {code(0)}")
    console.timed(f"remove {code(0)}")
    console.timed(f"add {code(0)}")
    console.timed("schedule", "OK 1,999 plates")
    console.timed("approve", "ERR can't be approved with 1,999 overfull arms")

    # Closing this path sets every steer aside.
    last_steered = code(JUNCTIONS - 2 + each)
    console.timed(f"delete path {last_steered}", f"ERR path {last_steered} has a steer")
    console.timed(f"close {last_steered}", f"OK closing {last_steered} would change 80 plates")

    console.timed(f"unsteer {code(0)}", "OK removed 1 steer")
    console.timed(f"unsteer {code(0)} all", "OK removed 39 steers")
    for place in [1, 2, 3]:
        console.say(f"unsteer {code(place)} all")
    console.timed(steer(0, range(122)))  # No more of these ids fit on a line.


def approve_what_fits(console):
    enter_all([f"delete place {code(n)}" for n in range(20, PLACES)])
    console.say("standard 20")

    # Each link has one plate, and the 122 where only some names are steered have two.
    console.timed("approve", "OK 2,121 plates approved")
    console.timed("approved", "OK 2,121 approved plates")


def split_after_approval(console):
    """Deletes the chain's first 900 posts, and puts them along one approved path instead."""
    count, link = 900, 1_500
    for place in range(4, 20):
        console.say(f"unsteer {code(place)} all")
    console.say(f"unsteer {code(0)} all")
    enter_all([f"delete path {code(n)}" for n in range(PATHS) if n % (JUNCTIONS - 1) < count])
    enter_all([f"delete junction {code(n)}" for n in range(count)])
    enter([[f"visit {code(count)}"] + [f"add {code(place)}" for place in range(20)]])

    last_part = code(link)
    for n in range(count):
        console.say(f"split {last_part} 1000 {code(n)} {code(n)}")
        last_part = code(n)

    console.timed("changes")
    console.timed(f"close {last_part}")
    console.timed("confirm")
    console.timed("approved", "OK 2,121 approved plates")
    arm = f"{code(link)}/{code(link)} to {code(link + 1)}"
    assert console.say("approved") == f"leads onto a closed path: {arm}"
    console.timed(f"delete path {code(link)}")
    console.timed("approve")


server = subprocess.Popen(
    [os.environ["PROGRAM"], "--port", os.environ["PORT"]], stdout=subprocess.PIPE
)
try:
    assert server.stdout.readline().startswith(b"listening")
    cartographer = Console()
    fill_quotas(cartographer)
    run_commands(cartographer)
    run_steered_commands(cartographer)
    approve_what_fits(cartographer)
    split_after_approval(cartographer)
finally:
    server.terminate()
assert server.wait(30) == 0
