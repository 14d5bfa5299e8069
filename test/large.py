#!/usr/bin/env python3
# Traps the sample cover at 2,400 dpi, which is 539 million pixels, with the built program, $PROGRAM.
# The script's own arguments are passed on as options.
import os
import resource
import shutil
import subprocess
import sys

DPI, TRAP_WIDTH = 2400, 16
WIDTH, HEIGHT = DPI * 17 // 2, DPI * 11
INKS = ["cyan", "magenta", "yellow", "black"]
OPTIONS = ["--width", TRAP_WIDTH, *sys.argv[1:]]

if shutil.disk_usage(".").free < 12 * WIDTH * HEIGHT:
    with open(os.environ["SKIP_FILE"], "w") as reason:
        reason.write("it needs 6.5 GB of free disk")
    sys.exit(0)


def run(*arguments):
    subprocess.run([os.environ["PROGRAM"], *map(str, arguments)], check=True)


def rows(path, start, end, bytes_per_pixel=1):
    with open(path, "rb") as file:
        header = file.readline() + file.readline() + file.readline()
        assert header[2:] == f"\n{WIDTH} {HEIGHT}\n255\n".encode(), header
        assert os.path.getsize(path) == len(header) + WIDTH * HEIGHT * bytes_per_pixel
        file.seek(start * WIDTH * bytes_per_pixel, os.SEEK_CUR)
        for _ in range(start, end):
            yield file.read(WIDTH * bytes_per_pixel)


run("sample", "--out", "cover", "--dpi", DPI)
run("plates", *(f"cover/{ink}.pgm" for ink in INKS), "--out", "trapped", *OPTIONS)

# The plates hold 2 GB. This peak includes the copy of Python that started the program.
peak = resource.getrusage(resource.RUSAGE_CHILDREN).ru_maxrss
peak_bytes = peak if sys.platform == "darwin" else peak * 1024
assert peak_bytes < 64 << 20, peak_bytes

# The cover has no bare paper in its top nine inches, so any white there is a sliver.
for y, row in enumerate(rows("trapped/preview.ppm", 0, 9 * DPI, 3)):
    assert b"\xff\xff\xff" not in row, f"a sliver in row {y}"

# The cyan title starts 0.6 inches down. It spreads half the trap width up into the magenta sky.
first_trapped = DPI * 6 // 10 - TRAP_WIDTH // 2
for ink in INKS:
    before = rows(f"cover/{ink}.pgm", 0, first_trapped + 1)
    after = rows(f"trapped/{ink}.pgm", 0, first_trapped + 1)
    changed = [y for y, (old, new) in enumerate(zip(before, after)) if old != new]
    assert changed == ([first_trapped] if ink == "cyan" else []), (ink, changed)

# In a row through the panel's white type, anything that's neither white nor black is a fringe.
row = next(rows("trapped/preview.ppm", DPI * 1042 // 100, HEIGHT, 3))
pixels = (row[at : at + 3] for at in range(0, len(row), 3))
fringe = sum(pixel != b"\xff\xff\xff" and max(pixel) > 35 for pixel in pixels)
assert (fringe == 0) == ("--keep-away" in OPTIONS), fringe

shutil.rmtree("cover")
shutil.rmtree("trapped")
