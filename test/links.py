#!/usr/bin/env python3
"""Checks what the program says of random links against what the kernel does with them."""
import errno
import os
import random
import subprocess

FOLDERS = ["", "a", "b", "a/c"]
LINKS = ["k", "l", "m"]
WORDS = ["a", "b", "c", "file", "none", ".", "..", "..", ""] + LINKS

checked = 0
for seed in range(600):
    rng = random.Random(seed)
    top = os.path.realpath(f"top{seed}")
    for folder in FOLDERS:
        os.makedirs(os.path.join(top, folder), exist_ok=True)
        open(os.path.join(top, folder, "file"), "w").close()

    # The top may be reached through a link of its own, which the links in it then use too.
    alias = os.path.realpath(".") + f"/alias{seed}"
    os.symlink(top, alias)
    named, argument = rng.choice(
        [(top, top), (top, top), (alias, f"{alias}//./"), (alias, f"alias{seed}")]
    )

    # Each link has a target of its own, by which its line is found.
    links = {}
    for folder in FOLDERS:
        for name in LINKS:
            start = rng.choice(["", "", rng.choice([f"{top}/", f"{named}/"])]) + "./" * (len(links) + 1)
            target = start + "/".join(rng.choices(WORDS, k=rng.randint(1, 3)))
            if target not in links:
                links[target] = os.path.join(top, folder, name)
                os.symlink(target, links[target])

    lines = subprocess.check_output([os.environ["PROGRAM"], argument], text=True).splitlines()
    for target, path in links.items():
        [line] = [line for line in lines if line.endswith(f"(link to {target})")]
        real = os.path.realpath(path)
        if not (real + "/").startswith(top + "/"):
            continue  # The program doesn't look outside the top.
        try:
            os.stat(path)
            contains_link = path.startswith(real + "/")
            assert "broken" not in line, (seed, line)
            assert "[! loop]" in line or not contains_link, (seed, line)
            assert "[! loop]" not in line or os.path.isdir(path), (seed, line)
        except OSError as error:
            expected = "[! loop]" if error.errno == errno.ELOOP else "[! broken link]"
            assert expected in line, (seed, line)
        checked += 1

assert checked > 4000, checked
