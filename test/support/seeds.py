"""Runs a check on many random cases."""
from collections import Counter

# How often each kind of input and outcome came up, so that none is left out unnoticed.
seen = Counter()


def try_seeds(*checks):
    """Calls each check with each seed."""
    for seed in range(400):
        try:
            for check in checks:
                check(seed)
        except AssertionError:
            print(f"failed with seed {seed}")
            raise
    assert min(seen.values()) >= 5, seen
