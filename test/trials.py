"""Repeats a check on random inputs."""
from random import Random


def for_each_seed(seeds, check):
    """Returns what the check gives for each seed's generator, or says which seed it failed on."""
    results = []
    for seed in seeds:
        try:
            results.append(check(Random(seed)))
        except Exception:
            print(f"the check failed with the seed {seed!r}")
            raise
    return results


def expect_outcomes(seen, expected, at_least):
    """Checks that the inputs reached each expected outcome that many times, and reached no other."""
    print(dict(seen))
    rare = {outcome: seen[outcome] for outcome in expected if seen[outcome] < at_least}
    assert not rare, f"these should each be reached {at_least} times: {rare}"
    unexpected = set(seen) - set(expected)
    assert not unexpected, f"these aren't among the outcomes: {unexpected}"
