#!/usr/bin/env python3
"""Restores to a real disk, for what the simulated one can't show."""
import os
import resource
import signal
import subprocess
import time
from pathlib import Path

from harness import command, installs, make_crew, record, run, write

ONE = installs([record(1)])


def files_in(folder):
    paths = [path for path in Path(folder).rglob("*") if path.is_file()]
    return {str(path.relative_to(folder)): path.read_bytes() for path in paths}


def stamps(folder):
    paths = [Path(folder), *Path(folder).rglob("*")]
    return {path: (path.lstat().st_mtime_ns, path.lstat().st_ctime_ns) for path in paths}


def the_example_is_restored_and_left_unchanged():
    make_crew("crew")
    before = (stamps("crew"), files_in("crew"))
    assert run("crew", 1, restore="out/").stdout.endswith("Restored 3 groups to out/.\n")
    assert (stamps("crew"), files_in("crew")) == before
    tuesday = [record(home) for home in range(11, 20)] + [record(20, 6, "roof needs a mast")]
    assert files_in("out") == {
        "east/monday.dat": installs([record(1), record(2)]),
        "east/tuesday.dat": installs(tuesday),
        "west/tuesday.dat": installs([record(31), record(32)]),
    }
    assert os.stat("out/east/monday.dat").st_mode == os.stat("crew/east/monday.dat").st_mode


def links_do_not_hide_where_out_is():
    write("linked/crew/east/a.dat", 0, ONE)
    os.symlink("crew", "linked/top")
    os.symlink("crew/east", "linked/east")
    os.symlink("crew/new", "linked/dangling")
    before = stamps("linked")
    for folder, out, why in [
        ("crew", "east/new", "inside"),
        ("crew", "east/../new", "inside"),
        ("top", "crew/new", "inside"),
        ("crew", "dangling", "exists"),
        ("crew", "dangling/new", "no parent folder"),
    ]:
        done = run(f"linked/{folder}", 2, restore=f"linked/{out}")
        assert why in done.stderr and not done.stdout, done
    assert stamps("linked") == before

    # A link is fine if it leads elsewhere.
    run("linked/top", 0, restore="linked/top/../out")
    assert files_in("linked/out") == {"east/a.dat": ONE}


def odd_names_and_deep_folders_are_kept():
    names = [os.fsdecode(b"\xff\x1b[2J\n.dat"), "n" * 251 + ".dat", "d/" * 200 + "a.dat"]
    for name in names:
        write(f"names/{name}", 0, ONE)
    write(b"names/\xfe/\xfd.dat.bak", 0, ONE)
    run("names", 1, restore="names-out")
    assert files_in("names-out") == {name: ONE for name in names + [os.fsdecode(b"\xfe/\xfd.dat")]}


def a_failed_write_leaves_nothing():
    def limit_file_size():
        signal.signal(signal.SIGXFSZ, signal.SIG_IGN)
        resource.setrlimit(resource.RLIMIT_FSIZE, (100, 100))

    make_crew("limited/crew")
    done = run("limited/crew", 3, restore="limited/out", preexec_fn=limit_file_size)
    assert "couldn't restore: " in done.stderr and not done.stdout, done
    assert os.listdir("limited") == ["crew"]


def a_lost_report_leaves_out_complete():
    write("sound/a.dat", 0, ONE)
    with open("/dev/full", "w") as full:
        run("sound", 3, restore="sound-out", stdout=full)
    assert files_in("sound-out") == {"a.dat": ONE}


def a_killed_restore_does_not_get_into_the_next():
    for number in range(3000):
        write(f"killed/crew/{number}.dat", 0, ONE)
    restore = command("killed/crew", restore="killed/out")
    with subprocess.Popen(restore, stdout=subprocess.DEVNULL) as process:
        while process.poll() is None and len(os.listdir("killed")) == 1:
            time.sleep(0.001)
        process.kill()

    # On a busy machine, it may have finished first.
    if os.path.exists("killed/out"):
        assert files_in("killed/out") == files_in("killed/crew")
        return
    write("killed/other/b.dat", 0, ONE)
    run("killed/other", 0, restore="killed/out")
    assert files_in("killed/out") == {"b.dat": ONE}
    assert sorted(os.listdir("killed")) == ["crew", "other", "out"]


the_example_is_restored_and_left_unchanged()
links_do_not_hide_where_out_is()
odd_names_and_deep_folders_are_kept()
a_failed_write_leaves_nothing()
a_lost_report_leaves_out_complete()
a_killed_restore_does_not_get_into_the_next()
