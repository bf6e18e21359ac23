#!/usr/bin/env python3
"""Runs the built program, $PROGRAM, on a large year of records and on the longest possible trip."""
import json
import os
import subprocess
import time
from collections import Counter
from datetime import date, timedelta

CONTAINERS = 100_000
CUSTOMERS = 2_000


def run(*arguments):
    started = time.monotonic()
    output = subprocess.run([os.environ["PROGRAM"], *arguments], check=True, stdout=subprocess.PIPE)
    print(f"{' '.join(arguments[:7])}: {time.monotonic() - started:.1f} s")
    return output.stdout.decode()


def contract(name, valid_from, **scope):
    tiers = [{"from_day": 1, "rate": 50}, {"from_day": 6, "rate": 100}]
    terms = {"free_time": {"shared": {"free_days": 7, "tiers": tiers, "closed_days": "counted"}}}
    return {"id": name, "line": "Azure", "valid_from": valid_from, "terms": terms, **scope}


def movement(container, customer, discharged, **moves):
    return {"container": container, "line": "Azure", "customer": customer, "terminal": "North",
            "equipment": "40HC", "discharged": discharged, **moves}


def save(path, contracts, movements, holds=(), refusals=(), **rest):
    with open(path, "w") as file:
        json.dump({"currency": "USD", "terminals": {"North": {"closed_weekdays": ["sunday"]}},
                   "contracts": contracts, "movements": movements, "holds": holds,
                   "refusals": refusals, **rest}, file)


def price(counted_days):
    charged = max(counted_days - 7, 0)
    return 50 * min(charged, 5) + 100 * max(charged - 5, 0)


def a_large_year():
    today = date(2027, 1, 31)
    movements, holds, refusals, total = [], [], [], 0
    for n in range(CONTAINERS):
        first = date(2026, 1, 1) + timedelta(n % 365)
        on = lambda offset: str(first + timedelta(offset))
        is_open = n % 10 == 0
        moves = {"gate_out": on(5)} if is_open else {"gate_out": on(5), "returned": on(19)}
        movements.append(movement(f"C{n}", f"customer {n % CUSTOMERS}", on(0), **moves))
        holds.append({"container": f"C{n}", "placed": on(1), "released": on(2)})
        refusals.append({"container": f"C{n}", "date": on(15)})
        total += price(((today - first).days + 1 if is_open else 20) - 3)

    contracts = [contract(f"k{n}", "2026-01-01", customer=f"customer {n}") for n in range(CUSTOMERS)]
    save("year.json", contracts, movements, holds, refusals)
    arguments = ["year.json", "--as-of", str(today)]

    assert run("charges", *arguments).endswith(f"Total as of {today}: {total}.00 USD\n")
    bills = json.loads(run("charges", *arguments, "--json"))["bills"]
    assert len(bills) == CONTAINERS and sum(bill["charges"]["total"] for bill in bills) == total
    assert len(run("rank", *arguments).splitlines()) == 2 + CONTAINERS // 10
    assert len(run("days", "C1", *arguments).splitlines()) == 2 + 20
    half_of_the_customers(arguments)
    monthly_invoices("year.json", today, bills)
    every_number_corrected("year.json", today, total)


def half_of_the_customers(arguments):
    names = {f"customer {n}" for n in range(0, CUSTOMERS, 2)}
    everyone = json.loads(run("invoice", *arguments, "--json"))["invoices"]
    named = json.loads(run("invoice", *arguments, "--json", *(f"--customer={name}" for name in names)))

    kept = [invoice for invoice in everyone if invoice["customer"] in names]
    assert len(kept) == len(names)
    assert named["invoices"] == [{**invoice, "number": at + 1} for at, invoice in enumerate(kept)]
    assert named["total"] == sum(invoice["total"] for invoice in kept)


def monthly_invoices(path, today, bills):
    """Invoices each month up to `today`, and copies the invoices into the records as it goes."""
    with open(path) as file:
        records = json.dumps(json.load(file))

    copied, invoiced = [], Counter()
    for month in range(1, 14):
        month_end = date(2026 + month // 12, month % 12 + 1, 1) - timedelta(1)
        for invoice in json.loads(run("invoice", path, "--as-of", str(month_end), "--json"))["invoices"]:
            copied.append(json.dumps(invoice))
            invoiced[invoice["customer"]] += invoice["total"]
        with open(path, "w") as file:
            file.write(f'{records[:-1]}, "invoices": [{", ".join(copied)}]}}')

    billed = Counter()
    for bill in bills:
        billed[bill["customer"]] += bill["charges"]["total"]
    assert invoiced == billed
    assert run("invoice", path, "--as-of", str(today)) == f"Total as of {today}: 0.00 USD\n"
    assert json.loads(run("charges", path, "--as-of", str(today), "--json"))["bills"] == bills


def every_number_corrected(path, today, total):
    with open(path) as file:
        records = json.load(file)

    records["withdrawn_containers"] = [trip["container"] for trip in records["movements"]]
    for record in records["movements"] + records["holds"] + records["refusals"]:
        record["container"] += "X"
    with open(path, "w") as file:
        json.dump(records, file)

    invoices = json.loads(run("invoice", path, "--as-of", str(today), "--json"))["invoices"]
    lines = [line for invoice in invoices for line in invoice["lines"]]
    assert sum(line["amount"] for line in lines if line["container"].endswith("X")) == total
    assert all(invoice["total"] == 0 for invoice in invoices)


def the_longest_trip():
    save("long.json", [contract("general", "0000-01-01")], [movement("C1", "Acme", "0000-01-01")])
    arguments = ["long.json", "--as-of", "9999-12-30"]
    total = price(3_652_424)

    assert run("charges", *arguments).endswith(f": {total}.00 USD\n")
    assert run("rank", *arguments).split()[-4:] == [f"{total}.00", "100.00", "9999-12-31", "100.00"]
    assert run("days", "C1", *arguments).count("\n") == 2 + 3_652_424
    assert run("invoice", *arguments).endswith(f": {total}.00 USD\n")
    assert run("invoice", *arguments, "--customer", "Acme").endswith(f": {total}.00 USD\n")


def many_charges_beside_many_credits():
    """Comparing each of a container's charges with each credit that waits would take minutes."""
    weekdays = contract("general", "0000-01-01")
    weekdays["terms"]["free_time"]["shared"]["closed_days"] = "excused"
    arguments = ["weeks.json", "--as-of", "9999-12-30", "--json"]

    mistaken = movement("C1", "Acme", "0000-01-01", gate_out="0000-01-01", returned="4999-12-31")
    save("weeks.json", [weekdays], [mistaken])
    invoices = json.loads(run("invoice", *arguments))["invoices"]
    save("weeks.json", [weekdays], [movement("C1", "Bolt", "5000-01-01")], invoices=invoices)

    started = time.monotonic()
    _, to_bolt = json.loads(run("invoice", *arguments))["invoices"]
    halfway = time.monotonic()
    named = json.loads(run("invoice", *arguments, "--customer", "Bolt"))["invoices"]
    assert time.monotonic() - halfway < 20 * (halfway - started)
    assert named == [{**to_bolt, "number": 2}]


a_large_year()
the_longest_trip()
many_charges_beside_many_credits()
