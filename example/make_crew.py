"""Writes a crew's folder with some scars in it: python3 make_crew.py FOLDER"""
import os
import struct
import sys
import zlib


def record(home, sockets=4, notes=""):
    meter = f"M-{home:08}".encode()
    body = struct.pack("<8sIB10s20s", f"HH-{home}".encode(), 20270105, sockets, meter, notes.encode())
    return body + struct.pack("<I", zlib.crc32(body))


def installs(records):
    return b"WIRE" + struct.pack("<I", len(records)) + b"".join(records)


def zeroed(contents, start):
    return contents[:start] + bytes(len(contents) - start)


def write(path, minute, contents):
    os.makedirs(os.path.dirname(path), exist_ok=True)
    with open(path, "wb") as file:
        file.write(contents)
    seconds = 1799136000 + 60 * minute
    os.utime(path, (seconds, seconds))


def make_crew(top):
    write(f"{top}/east/monday.dat", 0, installs([record(1), record(2)]))

    morning = [record(home) for home in range(11, 20)]
    evening = morning + [record(20, 6, "roof needs a mast"), record(21), record(22)]
    write(f"{top}/east/tuesday.dat.bak", 120, installs(morning))
    write(f"{top}/east/tuesday.dat", 480, zeroed(installs(evening), 512))

    saved = [record(31), record(32)]
    write(f"{top}/west/tuesday.dat", 200, installs(saved))
    write(f"{top}/west/tuesday.dat.tmp", 230, installs(saved + [record(33)])[:120])


if __name__ == "__main__":
    make_crew(sys.argv[1])
