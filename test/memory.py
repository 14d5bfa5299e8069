#!/usr/bin/env python3
# Checks that the built program, $PROGRAM, holds only a few rows, however tall the page is. It takes
# 165 MB of disk at most, and never skips itself.
import os
import resource
import shutil
import subprocess
import sys
from concurrent.futures import ThreadPoolExecutor

INKS = ["cyan", "magenta", "yellow", "black"]
BAND = 20  # The page is a checkerboard with squares of this size, so every row has edges.


def band(ink, number, width):
    row = bytes(0 if (x // BAND + number) % 4 == ink else 255 for x in range(width))
    return row * BAND


def resident_bytes(process):
    return 1024 * int(subprocess.check_output(["ps", "-o", "rss=", "-p", str(process.pid)]))


# Sends a page through pipes. Returns the memory in use after its first tenth, and near its end.
def measure(width, height, options):
    pipes = [os.pipe() for _ in INKS]
    ends = [reading for reading, _ in pipes]
    plates = [f"/dev/fd/{end}" for end in ends]
    command = [os.environ["PROGRAM"], "plates", *plates, "--out", "trapped", "--width", "16"]
    process = subprocess.Popen(command + options, pass_fds=ends)
    for end in ends:
        os.close(end)

    files = [open(writing, "wb") for _, writing in pipes]
    for file in files:
        file.write(f"P5\n{width} {height}\n255\n".encode())

    def send(ink, numbers):
        bands = [band(ink, number, width) for number in range(4)]
        for number in numbers:
            files[ink].write(bands[number % 4])
        files[ink].flush()

    # A pipe holds little, so the program has read nearly all that was sent. It's still running,
    # since it waits for the pipes to close.
    sizes, count = [], height // BAND
    with ThreadPoolExecutor(len(INKS)) as pool:
        for numbers in [range(count // 10), range(count // 10, count)]:
            list(pool.map(send, range(len(INKS)), [numbers] * len(INKS)))
            sizes.append(resident_bytes(process))

    for file in files:
        file.close()
    assert process.wait() == 0
    assert os.path.getsize("trapped/preview.ppm") > 3 * width * height
    shutil.rmtree("trapped")
    return sizes


# Files could be read whole where pipes can't, so try those too. These plates hold 60 MB.
subprocess.run([os.environ["PROGRAM"], "sample", "--out", "cover", "--dpi", "400"], check=True)
cover = [f"cover/{ink}.pgm" for ink in INKS]
subprocess.run([os.environ["PROGRAM"], "plates", *cover, "--out", "cover/trapped"], check=True)
shutil.rmtree("cover")

# This peak includes the copy of Python that started the program.
peak = resource.getrusage(resource.RUSAGE_CHILDREN).ru_maxrss
peak_bytes = peak if sys.platform == "darwin" else peak * 1024
assert peak_bytes < 32 << 20, peak_bytes

# The first page is as wide as a cover at 2,400 dpi, and its plates hold 65 MB. The second is so
# tall that keeping 8 bytes for each row would show.
for width, height in [(20_400, 800), (64, 250_000)]:
    for options in [[], ["--keep-away"]]:
        early, late = measure(width, height, options)
        print(f"{width} by {height} {options}: {early} bytes, and then {late}")
        assert late < 16 << 20, (width, height, options, late)
        assert late - early < 1 << 20, (width, height, options, early, late)
