"""How every script runs the built program, which is named by $PROGRAM."""
import json
import os
import subprocess
import sys
from collections import namedtuple
from concurrent.futures import ProcessPoolExecutor
from pathlib import Path
from tempfile import TemporaryDirectory

from checks.ads import check_ads

# `printed` is a list of lines, `refused` a list of sizes' names, and `saved` each file's text by its name.
Run = namedtuple("Run", "printed refused saved")


def run(brief):
    """Runs a brief that has no mistakes. The exit code has to agree with the printed list."""
    with TemporaryDirectory(dir=".") as folder:
        file, ads = Path(folder, "brief.json"), Path(folder, "ads")
        file.write_text(json.dumps(brief))
        done = subprocess.run([os.environ["PROGRAM"], file, ads], capture_output=True, encoding="utf-8")
        printed = done.stdout.splitlines()
        refused = [line.split()[0] for line in printed if ": REFUSED" in line]
        assert done.returncode == (1 if refused else 0) and not done.stderr, (done.returncode, done.stderr)
        return Run(printed, refused, {svg.name: svg.read_text(encoding="utf-8") for svg in ads.iterdir()})


def run_and_check(brief):
    """Also checks every file that was saved. Some size has to be made, or that would show nothing."""
    done = run(brief)
    assert len(done.refused) < len(brief["sizes"]), "every size was refused"
    check_ads(brief, done.saved, done.refused)
    return done


def for_each_seed(test, count):
    """Calls `test` with so many seeds from 0. To try others, run the script with the first and the last."""
    first, last = map(int, sys.argv[1:] or (0, count - 1))
    with ProcessPoolExecutor(4) as pool:
        for seed, call in [(seed, pool.submit(test, seed)) for seed in range(first, last + 1)]:
            if call.exception():
                raise AssertionError(f"{test.__name__} failed with seed {seed}") from call.exception()
