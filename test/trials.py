"""Repeats a check on random inputs."""
from random import Random


def for_each_seed(seeds, check):
    """Returns what the check gives for each seed's generator, or says which seed it failed on."""
    results = []
    for seed in seeds:
        try:
            results.append(check(Random(seed)))
        except Exception:
            print(f"the check failed with the seed {seed!r}")
            raise
    return results
