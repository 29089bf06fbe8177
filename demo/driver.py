#!/usr/bin/env python3
"""A driver for a pretend mesh: the radios of town.map, which keep their state in a folder.

DEMO_RADIOS names that folder. The radios listed in DEMO_BRICKED never come back from their reboot.
DEMO_MAP names another map in this script's folder, to use in place of town.map.
"""
import hashlib
import os
import sys
import time
from pathlib import Path

NOTICE, REBOOT = 0.1, 0.4  # seconds from an order until the radio goes down, and until it's back
folder = Path(os.environ["DEMO_RADIOS"])
bricked = os.environ.get("DEMO_BRICKED", "").split()


def running(name):
    """The version that a radio runs, or None while it's down."""
    ordered = folder / f"{name}.ordered"
    age = time.time() - ordered.stat().st_mtime if ordered.exists() else 0
    if age < NOTICE:
        return "1.0"
    return None if age < REBOOT or name in bricked else "2.0"


def reachable():
    """The version of each radio that has a route over radios on its own version."""
    text = Path(__file__).with_name(os.environ.get("DEMO_MAP", "town.map")).read_text()
    lines = [line.split("#")[0].split() for line in text.splitlines()]
    links = [set(line[1:]) for line in lines if line[:1] == ["link"]]
    versions = {name: running(name) for line in lines for name in line[1:]}
    found = [line[1] for line in lines if line[:1] == ["gateway"] and versions[line[1]]]
    for relay in found:
        for name, version in versions.items():
            if name not in found and {relay, name} in links and version == versions[relay]:
                found.append(name)
    return {name: versions[name] for name in found}


def main(action, name, image=None):
    folder.mkdir(parents=True, exist_ok=True)
    version = reachable().get(name) or sys.exit(1)
    staged, ordered = folder / f"{name}.staged", folder / f"{name}.ordered"
    if action == "status":
        print(version, staged.read_text() if staged.exists() else "")
    elif action == "copy":
        staged.write_text(hashlib.sha256(Path(image).read_bytes()).hexdigest())
    elif not staged.exists():
        sys.exit(1)
    elif not ordered.exists():
        ordered.touch()


main(*sys.argv[1:])
