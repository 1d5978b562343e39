#!/usr/bin/env python3
"""Outlines two trees of a million entries, and one that's deeper than a path can name."""
import datetime
import os
import subprocess


def outline(folder, budget, entries, *options):
    command = [os.environ["PROGRAM"], folder, "-n", str(budget), *options]
    lines = subprocess.check_output(command, text=True).splitlines()
    assert len(lines) <= budget
    assert sum(int(line.split()[0].replace(",", "")) for line in lines) == entries
    return "\n".join(lines)


def fill(folder, names):
    """Makes most of the files as hard links, which is much quicker."""
    os.makedirs(folder)
    handle = os.open(folder, os.O_RDONLY)
    for at, name in enumerate(names):
        if at % 10_000 == 0:
            original = name
            os.mknod(name, dir_fd=handle)
        else:
            os.link(original, name, src_dir_fd=handle, dst_dir_fd=handle)
    os.close(handle)


fill("big/frames", (f"f{n:06}.png" for n in range(400_000)))
fill("big/hashes", (f"{n * 0x9E3779B97F4A7C15 % 2**64:016x}" for n in range(200_000)))
for run in range(2000):
    fill(f"big/runs/run{run}", (f"{run}_{n}.csv" for n in range(199 if run == 1234 else 200)))

text = outline("big", 20, 1_002_003)
assert "f{000000..399999}.png" in text, text
assert "run{0..1233,1235..1999}/ ×1,999~" in text, text
assert "run1234/  [! odd one out" in text, text

text = outline("big", 20, 801_804, "--skip", "hashes", "--skip", "run1234")
assert ", 2 folders skipped)" in text and "[!" not in text, text

# A frame is lost, one is a link and one is huge. A run is lost too, and another has a huge file.
for frame in 100, 200, 300:
    os.remove(f"big/frames/f{frame:06}.png")
os.symlink("f000000.png", "big/frames/f000100.png")
os.rename("big/runs/run50", "big/runs/template")
os.remove("big/runs/run17/17_5.csv")
for path in "big/frames/f000300.png", "big/runs/run17/17_5.csv":
    with open(path, "w") as sparse:
        sparse.truncate(900 * 10**9)

text = outline("big", 20, 802_002, "--skip", "hashes")
assert "[! gap: skips 000200]  (399,998 files, 900.0 GB in f000300.png)" in text, text
assert "×1,998~  [! gap: skips 50]  (alike but for numbers, showing run17/, each holds 200 files, 900.0 GB in run17/)" in text, text
assert "(200 files, 900.0 GB in 17_5.csv)" in text and "template/" in text, text

# Half a million dated names, and as many entries again in folders that differ in quantity.
START = datetime.datetime(2000, 1, 1)
fill("series/logs", (f"{START + datetime.timedelta(hours=n):%Y-%m-%d_%H}.log" for n in range(500_000)))
sizes = {subject: 400 + subject for subject in range(680) if subject != 31}
sizes[7] = 5
for subject, size in sizes.items():
    fill(f"series/study/sub{subject}", [] if subject == 44 else ["consent.pdf"])
    fill(f"series/study/sub{subject}/scans", (f"slice{n}.dcm" for n in range(size)))

entries = 3 + 500_000 + sum(size + 3 for size in sizes.values()) - 1
text = outline("series", 20, entries)
assert "{#}-{#}-{#}_{#}.log  (500,000 files, first 2000-01-01_00.log, last 2057-01-14_07.log)" in text, text
assert "/ 677 similar  [! gap: skips 31]  (showing sub0/, each holds 1 folder and 401 to 1,080 files)" in text, text
assert "sub44/  [! odd one out beside 678 like sub0/: lacks consent.pdf]" in text, text
assert "sub7/  [! odd one out beside 677 like sub0/: holds 7 entries, usually 742]" in text, text

os.mkdir("deep")
handle = os.open("deep", os.O_RDONLY)
for _ in range(3000):
    os.mkdir("d", dir_fd=handle)
    os.mknod("file", dir_fd=handle)
    above, handle = handle, os.open("d", os.O_RDONLY, dir_fd=handle)
    os.close(above)
os.symlink("..", "back", dir_fd=handle)
os.close(handle)
try:
    assert "1 loop: " + "d/" * 3000 + "back" in outline("deep", 1, 6002)
    outline("deep", 500, 6002)
finally:
    subprocess.run(["rm", "-rf", "deep"], check=True)
