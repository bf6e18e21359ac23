#!/usr/bin/env python3
"""Runs the built program, $PROGRAM, on a large year of records and on the longest possible trip."""
import json
import os
import subprocess
import time
from collections import Counter
from datetime import date, timedelta

CONTAINERS = 100_000
CUSTOMERS = 2_000
TODAY = date(2027, 1, 31)


def run(*arguments):
    started = time.monotonic()
    output = subprocess.run([os.environ["PROGRAM"], *arguments], check=True, stdout=subprocess.PIPE)
    print(f"{' '.join(arguments[:7])}: {time.monotonic() - started:.1f} s")
    return output.stdout.decode()


def contract(name, valid_from, **scope):
    tiers = [{"from_day": 1, "rate": 50}, {"from_day": 6, "rate": 100}]
    terms = {"free_time": {"shared": {"free_days": 7, "tiers": tiers, "closed_days": "counted"}}}
    return {"id": name, "line": "Azure", "valid_from": valid_from, "terms": terms, **scope}


def movement(container, customer, discharged, **moves):
    return {"container": container, "line": "Azure", "customer": customer, "terminal": "North",
            "equipment": "40HC", "discharged": discharged, **moves}


def records(contracts, movements, **rest):
    return {"currency": "USD", "terminals": {"North": {"closed_weekdays": ["sunday"]}},
            "contracts": contracts, "movements": movements, "holds": [], "refusals": [], **rest}


def save(path, contents):
    with open(path, "w") as file:
        file.write(json.dumps(contents))


def price(counted_days):
    charged = max(counted_days - 7, 0)
    return 50 * min(charged, 5) + 100 * max(charged - 5, 0)


def a_large_year():
    """Returns the records, and what they come to as of TODAY."""
    movements, holds, refusals, total = [], [], [], 0
    for n in range(CONTAINERS):
        first = date(2026, 1, 1) + timedelta(n % 365)
        on = lambda offset: str(first + timedelta(offset))
        is_open = n % 10 == 0
        moves = {"gate_out": on(5)} if is_open else {"gate_out": on(5), "returned": on(19)}
        movements.append(movement(f"C{n}", f"customer {n % CUSTOMERS}", on(0), **moves))
        holds.append({"container": f"C{n}", "placed": on(1), "released": on(2)})
        refusals.append({"container": f"C{n}", "date": on(15)})
        total += price(((TODAY - first).days + 1 if is_open else 20) - 3)

    contracts = [contract(f"k{n}", "2026-01-01", customer=f"customer {n}") for n in range(CUSTOMERS)]
    return records(contracts, movements, holds=holds, refusals=refusals), total


def the_year_is_priced(year, total):
    """Returns the bills."""
    save("year.json", year)
    arguments = ["year.json", "--as-of", str(TODAY)]

    assert run("charges", *arguments).endswith(f"Total as of {TODAY}: {total}.00 USD\n")
    bills = json.loads(run("charges", *arguments, "--json"))["bills"]
    assert len(bills) == CONTAINERS and sum(bill["charges"]["total"] for bill in bills) == total
    assert len(run("rank", *arguments).splitlines()) == 2 + CONTAINERS // 10
    assert len(run("days", "C1", *arguments).splitlines()) == 2 + 20
    return bills


def half_of_the_customers(year):
    save("half.json", year)
    arguments = ["half.json", "--as-of", str(TODAY)]

    names = {f"customer {n}" for n in range(0, CUSTOMERS, 2)}
    everyone = json.loads(run("invoice", *arguments, "--json"))["invoices"]
    named = json.loads(run("invoice", *arguments, "--json", *(f"--customer={name}" for name in names)))

    kept = [invoice for invoice in everyone if invoice["customer"] in names]
    assert len(kept) == len(names)
    assert named["invoices"] == [{**invoice, "number": at + 1} for at, invoice in enumerate(kept)]
    assert named["total"] == sum(invoice["total"] for invoice in kept)


def monthly_invoices(year, bills):
    """Invoices each month up to TODAY, copying the invoices in as it goes, and returns them all."""
    path, invoices = "monthly.json", []
    save(path, year)

    # Encoding the whole year again for each month would take longer than invoicing it.
    source, copied = json.dumps(year), []
    for month in range(1, 14):
        month_end = date(2026 + month // 12, month % 12 + 1, 1) - timedelta(1)
        for invoice in json.loads(run("invoice", path, "--as-of", str(month_end), "--json"))["invoices"]:
            invoices.append(invoice)
            copied.append(json.dumps(invoice))
        with open(path, "w") as file:
            file.write(f'{source[:-1]}, "invoices": [{", ".join(copied)}]}}')

    billed, invoiced = Counter(), Counter()
    for bill in bills:
        billed[bill["customer"]] += bill["charges"]["total"]
    for invoice in invoices:
        invoiced[invoice["customer"]] += invoice["total"]
    assert invoiced == billed
    assert run("invoice", path, "--as-of", str(TODAY)) == f"Total as of {TODAY}: 0.00 USD\n"
    assert json.loads(run("charges", path, "--as-of", str(TODAY), "--json"))["bills"] == bills
    return invoices


def every_number_corrected(year, total, on_record):
    corrected = {field: [{**record, "container": record["container"] + "X"} for record in year[field]]
                 for field in ["movements", "holds", "refusals"]}
    withdrawn = [record["container"] for record in year["movements"]]
    save("corrected.json", {**year, **corrected, "invoices": on_record, "withdrawn_containers": withdrawn})

    invoices = json.loads(run("invoice", "corrected.json", "--as-of", str(TODAY), "--json"))["invoices"]
    lines = [line for invoice in invoices for line in invoice["lines"]]
    assert sum(line["amount"] for line in lines if line["container"].endswith("X")) == total
    assert all(invoice["total"] == 0 for invoice in invoices)


def the_longest_trip():
    save("long.json", records([contract("general", "0000-01-01")], [movement("C1", "Acme", "0000-01-01")]))
    arguments = ["long.json", "--as-of", "9999-12-30"]
    total = price(3_652_424)

    assert run("charges", *arguments).endswith(f": {total}.00 USD\n")
    assert run("rank", *arguments).split()[-4:] == [f"{total}.00", "100.00", "9999-12-31", "100.00"]
    assert run("days", "C1", *arguments).count("\n") == 2 + 3_652_424
    assert run("invoice", *arguments).endswith(f": {total}.00 USD\n")
    assert run("invoice", *arguments, "--customer", "Acme").endswith(f": {total}.00 USD\n")


def many_charges_beside_many_credits():
    """Comparing each of a container's charges with each credit that waits would take minutes."""
    weekdays = contract("general", "0000-01-01")
    weekdays["terms"]["free_time"]["shared"]["closed_days"] = "excused"
    arguments = ["weeks.json", "--as-of", "9999-12-30", "--json"]

    mistaken = movement("C1", "Acme", "0000-01-01", gate_out="0000-01-01", returned="4999-12-31")
    save("weeks.json", records([weekdays], [mistaken]))
    invoices = json.loads(run("invoice", *arguments))["invoices"]
    save("weeks.json", records([weekdays], [movement("C1", "Bolt", "5000-01-01")], invoices=invoices))

    started = time.monotonic()
    _, to_bolt = json.loads(run("invoice", *arguments))["invoices"]
    halfway = time.monotonic()
    named = json.loads(run("invoice", *arguments, "--customer", "Bolt"))["invoices"]
    assert time.monotonic() - halfway < 20 * (halfway - started)
    assert named == [{**to_bolt, "number": 2}]


def main():
    """Each scenario has its own file and changes no argument, so it needs only what it's passed."""
    year, total = a_large_year()
    bills = the_year_is_priced(year, total)
    half_of_the_customers(year)
    invoices = monthly_invoices(year, bills)
    every_number_corrected(year, total, invoices)
    the_longest_trip()
    many_charges_beside_many_credits()


main()
