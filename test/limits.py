#!/usr/bin/env python3
"""Runs the built program, $PROGRAM, with a total that's too large and with nowhere to print."""
import json
import os
import signal
import subprocess


def run(containers, as_of, stdout=subprocess.PIPE, command="charges"):
    """Bills containers that have paid the highest rate since the calendar began."""
    tariff = {"free_days": 0, "tiers": [{"from_day": 1, "rate": 10_000_000_000}]}
    records = {
        "currency": "USD",
        "terminals": {"North": {}},
        "contracts": [{"id": "dear", "line": "Azure", "valid_from": "0000-01-01",
                       "terms": {"free_time": {"shared": tariff}}}],
        "movements": [{"container": f"C{n}", "line": "Azure", "customer": "Acme",
                       "terminal": "North", "equipment": "40HC", "discharged": "0000-01-01"}
                      for n in range(containers)],
    }
    return subprocess.run([os.environ["PROGRAM"], command, "-", "--as-of", as_of], text=True,
                          input=json.dumps(records), stdout=stdout, stderr=subprocess.PIPE)


def a_total_is_exact_or_refused(command, message):
    fits = run(2, "9999-12-30", command=command)
    assert fits.returncode == 0, fits
    assert fits.stdout.endswith(f": {2 * 3_652_424 * 10_000_000_000}.00 USD\n"), fits

    too_large = run(3, "9999-12-30", command=command)
    stderr = f"free-days: {message}\n"
    assert (too_large.returncode, too_large.stdout, too_large.stderr) == (1, "", stderr), too_large


def lost_output_exits_with_3():
    if not os.path.exists("/dev/full"):  # Not every system has one.
        return

    with open("/dev/full", "w") as full_disk:
        lost = run(1, "0000-01-01", stdout=full_disk)
    assert lost.returncode == 3 and lost.stderr.startswith("free-days: output was lost: "), lost


def a_closed_pipe_ends_it_quietly():
    reader, writer = os.pipe()
    os.close(reader)
    ended = run(1, "0000-01-01", stdout=writer)
    assert (ended.returncode, ended.stderr) == (-signal.SIGPIPE, ""), ended


a_total_is_exact_or_refused("charges", "the bills add up to more than 92233720368547758.07")
a_total_is_exact_or_refused("invoice", "the total of the invoice for Acme is too large to hold")
lost_output_exits_with_3()
a_closed_pipe_ends_it_quietly()
