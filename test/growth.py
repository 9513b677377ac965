#!/usr/bin/env python3
"""Checks that damage doesn't make a survey's time grow faster than its files."""
import resource
import tempfile
import zlib
from pathlib import Path

from harness import INSTALLS, installs, record, run, write, zeroed

INSTALLS_TEXT = INSTALLS.read_text()

# Zeros fit all but the checksum, so it takes a whole record's work to reject them.
NOTES_TEXT = """
current    *.dat
temporary  .*.dat.??????
backup     *.dat.bak
record
  home     u32le household
  notes    text 8000 zero-padded optional
  check    crc32le
"""

# Each survey below takes well under a second. One that went over the same bytes again for each
# file or each offset would take over ten.
MAX_CPU_SECONDS = 5


def long_record(home):
    body = home.to_bytes(4, "little") + b"roof needs a mast".ljust(8000, b"\0")
    return body + zlib.crc32(body).to_bytes(4, "little")


def timed(case, layout, files, restore=False):
    """Checks the time of a run on these files, given oldest first, and returns the report."""
    with tempfile.TemporaryDirectory(prefix=f"{case} ", dir=".") as top:
        Path(top, "layout").write_text(layout)
        for minute, (name, contents) in enumerate(files):
            write(f"{top}/crew/{name}", minute, contents)
        out = f"{top}/out" if restore else None
        before = resource.getrusage(resource.RUSAGE_CHILDREN).ru_utime
        done = run(f"{top}/crew", 1, f"{top}/layout", out, timeout=120)
        seconds = resource.getrusage(resource.RUSAGE_CHILDREN).ru_utime - before
    assert seconds < MAX_CPU_SECONDS, f"{case} took {seconds:.1f} s"
    return done.stdout


def twins(contents):
    return [(f".a.dat.{number:06}", twin) for number, twin in enumerate(contents)]


def a_year_of_leftover_twins():
    saved = installs([record(home) for home in range(1000)])
    report = timed("twins", INSTALLS_TEXT, twins([saved[:-20]] * 600) + [("a.dat", saved)])
    assert "Keep a.dat." in report and "No household's details are known to be lost." in report


def very_many_small_twins_of_every_kind():
    saved = installs([record(1)])
    leftovers = twins([saved, installs([]), saved[:-20], b""] * 25_000)
    assert "Keep a.dat." in timed("small twins", INSTALLS_TEXT, [("a.dat", saved)] + leftovers)


def a_restore_of_very_many_visits_to_one_household():
    visits = [record(1, notes=str(visit)) for visit in range(100_000)]
    backup = ("a.dat.bak", installs(visits[:50_000]))
    for title, newer in [("Added:", visits), ("Held back:", visits[:49_999] + visits[50_000:])]:
        files = [backup, ("a.dat", installs(newer + [record(2)])[:-20])]
        report = timed("visits", INSTALLS_TEXT, files, restore=True)
        assert report.splitlines()[1] == f"  {title}" and report.count("home=HH-1 ") == 50_000


def a_restore_of_very_many_copies_of_one_record():
    copies = [record(1)] * 100_000
    backup = ("a.dat.bak", installs(copies[:50_000]))
    files = [backup, ("a.dat", installs(copies + [record(2)])[:-20])]
    report = timed("copies", INSTALLS_TEXT, files, restore=True)
    assert report.startswith("a.dat: restored from a.dat.bak, 100,000 records")


def a_restore_from_very_many_twins():
    saved = installs([record(home) for home in range(50_000)])
    leftovers = twins([installs([record(home)]) for home in range(50_000, 90_000)])
    report = timed("restored twins", INSTALLS_TEXT, [("a.dat", saved)] + leftovers, restore=True)
    assert report.startswith("a.dat: restored from a.dat, 90,000 records")


def long_records_that_turn_to_zeros():
    saved = b"".join(long_record(home) for home in range(1000))
    report = timed("zeros", NOTES_TEXT, [("a.dat", zeroed(saved, 100 * 8008))])
    assert "at least 900 records" in report


def every_scar_in_every_kind_of_group():
    short = installs([record(home) for home in range(100_000)])
    long = b"".join(long_record(home) for home in range(600))
    layouts = {
        "short records": (INSTALLS_TEXT, short),
        "long records": (NOTES_TEXT, long),
        "spare zeros": (NOTES_TEXT + "spare zeros", long + bytes(len(long))),
    }
    scars = {
        "a cut": lambda saved: saved[: len(saved) // 3 + 20],
        "a zero tail": lambda saved: zeroed(saved, len(saved) // 3 + 20),
        "a hole": lambda saved: zeroed(saved[: len(saved) // 3], 512) + saved[len(saved) // 3 :],
    }
    for kind, (layout, saved) in layouts.items():
        for scar, damage in scars.items():
            leftovers = twins([damage(saved[:3000])] * 600)
            groups = {
                "a backup": [("a.dat.bak", saved), ("a.dat", damage(saved))],
                "older twins": leftovers + [("a.dat", saved)],
                "newer twins": [("a.dat", saved)] + leftovers,
            }
            for group, files in groups.items():
                timed(f"{kind} with {scar} and {group}", layout, files)


every_scar_in_every_kind_of_group()
a_year_of_leftover_twins()
very_many_small_twins_of_every_kind()
long_records_that_turn_to_zeros()
a_restore_of_very_many_visits_to_one_household()
a_restore_of_very_many_copies_of_one_record()
a_restore_from_very_many_twins()
