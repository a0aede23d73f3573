"""What the scripts share: running the built program, $PROGRAM, on a plan and the demo's surveys."""
import collections
import json
import os
import pathlib
import sys

DEMO = pathlib.Path(__file__).resolve().parent.parent / "demo"
sys.path.append(str(DEMO))
import surveys


def demo_plan():
    """Returns a new copy each time, for the caller to change."""
    return json.loads((DEMO / "plan.json").read_text())


def run(plan, records, *options, page_size=100):
    """Saves the plan as plan.json, and runs the program for 2026-12."""
    pathlib.Path("plan.json").write_text(json.dumps(plan))
    command = [os.environ["PROGRAM"], "plan.json", "2026-12", *options]
    return surveys.run(command, records, page_size, capture_output=True, encoding="utf-8")


def check_seeds(seeds, check, kinds, more_than):
    """Calls check(seed, reached) for each seed, or for just those on the command line.

    Each check counts the kinds of case that it reached. Over all the seeds, each of `kinds` has to be
    reached more than `more_than` times, or the drawn surveys no longer test it.
    """
    chosen = [int(argument) for argument in sys.argv[1:]]
    reached = collections.Counter()
    for seed in chosen or seeds:
        try:
            check(seed, reached)
        except Exception:
            print(f"Seed {seed} failed. To run it alone, pass {seed} to this script.", file=sys.stderr)
            raise
    assert chosen or all(reached[kind] > more_than for kind in kinds), reached
