#!/usr/bin/env python3
"""Has the kernel report which folders the program opens, and checks that no skipped one is."""
import ctypes
import os
import random
import struct
import subprocess

IN_OPEN = 0x20
NAMES = [b".git", b".Git", b"run1", b"run2", b"run3", b"a b", b"caf\xe9", b"-x"]
libc = ctypes.CDLL(None)


def grow(rng, folder, levels):
    """Returns the folders that it makes, including this one."""
    os.mkdir(folder)
    folders = [folder]
    for name in rng.sample(NAMES, rng.randint(0, 5)):
        path = os.path.join(folder, name)
        if levels > 0 and rng.random() < 0.6:
            folders += grow(rng, path, levels - 1)
        elif rng.random() < 0.3:
            os.symlink(os.path.join(*rng.choices(NAMES, k=rng.randint(1, 2))), path)
        else:
            os.mknod(path)
    return folders


def outline(top, names):
    options = [b"--skip=" + name for name in names]
    return subprocess.check_output([os.environ["PROGRAM"], "-n", "1000", *options, top], text=True)


def watched_outline(top, names, folders):
    """Also returns which of the folders were opened, or had something in them opened."""
    watcher = libc.inotify_init1(os.O_NONBLOCK)
    watches = {libc.inotify_add_watch(watcher, folder, IN_OPEN): folder for folder in folders}
    assert -1 not in watches
    text = outline(top, names)
    events, opened = os.read(watcher, 1 << 20), set()
    os.close(watcher)
    while events:
        watch, _, _, size = struct.unpack_from("iIII", events)
        opened.add(watches[watch])
        events = events[16 + size:]
    return text, opened


with_skips = 0
for seed in range(150):
    rng = random.Random(seed)
    top, names = b"top%d" % seed, rng.sample(NAMES, 2)
    folders = grow(rng, top, 3)
    to_read = {folder for folder in folders if not set(folder.split(b"/")) & set(names)}
    skipped = [each for each in folders if each not in to_read and os.path.dirname(each) in to_read]

    text, opened = watched_outline(top, names, folders)
    assert opened == to_read, (seed, opened ^ to_read)
    total = sum(int(line.split()[0]) for line in text.splitlines())
    assert total == 1 + sum(len(os.listdir(folder)) for folder in to_read), (seed, text)
    assert text.count("/  (skipped)\n") == len(skipped), (seed, text)
    if not skipped:
        assert text == outline(top, []), (seed, text)
        continue

    # What they hold makes no difference, even to a link that leads there.
    subprocess.run(["find", *skipped, "-mindepth", "1", "-delete"], check=True)
    assert text == outline(top, names), (seed, text)
    with_skips += 1

assert 50 < with_skips < 130, with_skips
