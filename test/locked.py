#!/usr/bin/env python3
"""Tries real locked folders, whoever runs it, and checks that looking changes nothing."""
import ctypes
import os
import subprocess

PR_CAPBSET_DROP, CAP_DAC_OVERRIDE, CAP_DAC_READ_SEARCH = 24, 1, 2


def obey_modes():
    """Root only gets past a folder's mode by these two capabilities, so the child gives them up."""
    if os.geteuid() == 0:
        for capability in CAP_DAC_OVERRIDE, CAP_DAC_READ_SEARCH:
            ctypes.CDLL(None).prctl(PR_CAPBSET_DROP, ctypes.c_ulong(capability))


def run(*command):
    return subprocess.run(command, preexec_fn=obey_modes, capture_output=True, text=True)


def outline(budget):
    result = run(os.environ["PROGRAM"], "top", "-n", str(budget))
    assert result.returncode == 0 and result.stderr == "", result
    return result.stdout


def snapshot(paths):
    """Leaves out the time of access, which the kernel may set when a folder is listed."""
    return [(each.st_mode, each.st_size, each.st_mtime_ns, each.st_ctime_ns)
            for each in map(os.lstat, paths)]


# The first two can be listed but not entered, and only differ further down.
MODES = {"top/listed1": 0o400, "top/listed2": 0o400, "top/shut1": 0, "top/shut2": 0o300}
for folder in MODES:
    os.makedirs(f"{folder}/inner/{os.path.basename(folder)}")
os.makedirs("outside/unseen")
os.symlink("../outside", "top/way_out")
os.symlink("shut1/inner", "top/way_in")
paths = [".", "outside", "top", "top/way_in", "top/way_out", *MODES]

try:
    for folder, mode in MODES.items():
        os.chmod(folder, mode)
    if run("ls", "top/shut1").returncode == 0:
        with open(os.environ["SKIP_FILE"], "w") as skip:
            skip.write("this user can't be locked out of a folder")
        raise SystemExit

    before = snapshot(paths)
    assert outline(20) == """\
1  top/  [! in all: 2 locked folders, 2 unreadable entries]  (holds 4 folders and 4 files)
1  ├─ listed1/  (holds 1 file)
1  │  └─ inner  [! unreadable entry]  (access is denied)
1  ├─ listed2/  (holds 1 file)
1  │  └─ inner  [! unreadable entry]  (access is denied)
1  ├─ shut1/  [! locked folder]  (access is denied)
1  ├─ shut2/  [! locked folder]  (access is denied)
1  ├─ way_in  (link to shut1/inner)
1  └─ way_out  (link to ../outside)
""", outline(20)
    assert outline(1).startswith("9  top/  [! 2 locked folders, 2 unreadable entries, as at shut1/]")

    for folder in MODES:
        result = run(os.environ["PROGRAM"], folder)
        assert result.returncode == 2 and "access is denied" in result.stderr, result
    assert snapshot(paths) == before
finally:
    for folder in MODES:
        os.chmod(folder, 0o700)
