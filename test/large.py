#!/usr/bin/env python3
"""Surveys far more than a crew could record: one huge group, and thousands of small ones."""
from pathlib import Path

from harness import installs, layout_ignoring, record, run, write, zeroed

# The last tenth of the newer version is new, and the second half of that turned to zeros.
records = [record(home % 100_000, home // 100_000) for home in range(400_000)]
write("crew/all.dat.bak", 0, installs(records[:360_000]))
write("crew/all.dat", 1, zeroed(installs(records), 8 + 47 * 380_000 + 20))

for day in range(3_000):
    saved = installs(records[day * 10 : day * 10 + 10])
    write(f"crew/village-{day % 50}/day-{day}.dat", 0, saved)
    if day % 3 == 0:
        write(f"crew/village-{day % 50}/day-{day}.dat.tmp", 1, saved[:100])

done = run("crew", 1, timeout=120)
assert done.stdout.count("    all.dat at byte ") == 20_000
assert done.stdout.endswith(
    """
Collect again from 1 household:
  HH-80000  damaged in all.dat at byte 17860008; all.dat.bak has another record of it

Lost with no trace of the household:
  all  at least 19,999 records

Surveyed 3,001 groups of files: 2,000 sound, 1,001 to look at.
"""
), done.stdout[-500:]

done = run("crew", 1, restore="out", timeout=120)
assert done.stdout.endswith("Restored 3,001 groups to out.\n"), done.stdout[-500:]
assert Path("out/all.dat").read_bytes() == installs(records[:380_000])
assert len(list(Path("out").rglob("*.dat"))) == 3_001

# A stray beside every file changes nothing but the count.
for path in list(Path("crew").rglob("*.dat*")):
    path.with_name(f"._{path.name}").write_bytes(installs(records[:2])[:-20])
Path("out").rename("first-out")
again = run("crew", 1, layout_ignoring("._*"), restore="out", timeout=120)
assert again.stdout == done.stdout.replace("Surveyed", "Ignored 4,002 files.\nSurveyed")
assert len(list(Path("out").rglob("*.dat"))) == 3_001
