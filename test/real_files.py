#!/usr/bin/env python3
"""Runs the built program on a real disk, for what the simulated one can't show."""
import os
from pathlib import Path

from harness import EXAMPLE, installs, layout_ignoring, make_crew, record, run, write


def expect_line(report, line):
    assert line in report.splitlines(), f"expected {line!r} in:\n{report}"


def snapshot(folder):
    return {
        path: (path.stat().st_mtime_ns, path.stat().st_ctime_ns, path.is_file() and path.read_bytes())
        for path in [Path(folder), *Path(folder).rglob("*")]
    }


def the_example_is_reported_and_left_unchanged():
    make_crew("crew")
    before = snapshot("crew")
    assert run("crew", 1).stdout == (EXAMPLE / "report.txt").read_text()
    assert snapshot("crew") == before


def a_save_under_way_is_not_a_scar():
    write("busy/a.dat", 0, installs([record(1)]))
    with open("busy/a.dat.tmp", "wb", buffering=0) as twin:
        twin.write(installs([record(1), record(2)])[:70])
        report = run("busy", 3).stdout
    expect_line(report, "  Couldn't judge a.dat.tmp: a program has it open for writing")
    assert "HH-2" not in report
    expect_line(run("busy", 1).stdout, "  HH-2  damaged in a.dat.tmp at byte 55")


def a_hole_is_read_as_zeros():
    write("holes/a.dat", 0, installs([record(1)]))
    os.truncate("holes/a.dat", 1 << 20)
    assert "ends in zeros; good for 55 of 1048576 bytes, 1 record" in run("holes", 1).stdout


def links_and_pipes_are_not_followed():
    write("outside/b.dat", 0, installs([record(1)]))
    os.mkdir("odd")
    os.symlink("../outside/b.dat", "odd/link.dat")
    os.symlink(".", "odd/loop")
    os.mkfifo("odd/pipe.dat")
    report = run("odd", 3).stdout
    assert "Couldn't judge link.dat: " in report and "Couldn't judge pipe.dat: " in report, report
    expect_line(report, "Passed over 1 file that no pattern fits: loop")


def a_stray_is_ignored_even_if_it_could_not_be_judged():
    write("strays/._east/a.dat", 0, installs([record(1)]))
    write(b"strays/._\xff.dat", 0, b"")
    os.symlink("._east", "strays/._link.dat")
    os.symlink("gone", "strays/._dangling.dat")
    os.mkfifo("strays/._pipe.dat")
    with open("strays/._east/._busy.dat", "wb"):
        report = run("strays", 0, layout_ignoring("._*")).stdout
    assert report.splitlines() == [
        "._east/a.dat: whole, 1 record",
        "",
        "Ignored 5 files.",
        "Surveyed 1 group of files: 1 sound, 0 to look at.",
    ], report


def odd_names_are_read_and_safe_to_print():
    write(b"names/\xff\x1b[2J\n.dat", 0, installs([record(1)]))
    expect_line(run("names", 0).stdout, "\ufffd\ufffd[2J\ufffd.dat: whole, 1 record")


def a_lost_report_is_incomplete():
    write("sound/a.dat", 0, installs([record(1)]))
    with open("/dev/full", "w") as full:
        run("sound", 3, stdout=full)


the_example_is_reported_and_left_unchanged()
a_save_under_way_is_not_a_scar()
a_hole_is_read_as_zeros()
links_and_pipes_are_not_followed()
a_stray_is_ignored_even_if_it_could_not_be_judged()
odd_names_are_read_and_safe_to_print()
a_lost_report_is_incomplete()
