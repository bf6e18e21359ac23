#!/usr/bin/env python3
"""Checks that the work of the built program, $PROGRAM, grows in step with its records."""
import json
import os
import resource
import subprocess

TERMS = {"free_time": {"shared": {"free_days": 0, "tiers": [{"from_day": 1, "rate": 1}]}}}
CARGO = {"line": "Azure", "customer": "Acme", "terminal": "North", "equipment": "40HC"}


def cpu_seconds(field, count):
    """Bills `count` containers, which differ in `field` and each have a contract of their own."""
    names = [f"name {n:06}" for n in range(count)]
    records = {
        "currency": "USD",
        "terminals": {name: {} for name in ["North", *names]},
        "contracts": [{"id": name, "line": "Azure", field: name, "valid_from": "2027-01-01",
                       "terms": TERMS} for name in names],
        "movements": [{"container": f"C{n}", **CARGO, field: name, "discharged": "2027-01-07"}
                      for n, name in enumerate(names)],
    }
    records["customers"] = ["Acme", *names]
    records["equipment"] = ["40HC", *names]
    records["shipping_lines"] = ["Azure", *names]
    before = resource.getrusage(resource.RUSAGE_CHILDREN)
    output = subprocess.run([os.environ["PROGRAM"], "charges", "-", "--as-of", "2027-01-07", "--json"],
                            input=json.dumps(records), text=True, check=True, stdout=subprocess.PIPE)
    after = resource.getrusage(resource.RUSAGE_CHILDREN)

    assert [bill["contract"] for bill in json.loads(output.stdout)["bills"]] == names
    return after.ru_utime + after.ru_stime - before.ru_utime - before.ru_stime


def contracts_are_found_quickly(field):
    small, large = cpu_seconds(field, 2_000), cpu_seconds(field, 64_000)
    print(f"by {field}: {small:.2f} s, and {large:.2f} s for 32 times the records")

    # Work that grows in step takes 32 times as long, and trying every pair takes 1,024 times.
    assert large < 200 * small, field


for field in CARGO:
    contracts_are_found_quickly(field)
