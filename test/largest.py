#!/usr/bin/env python3
"""Sends the largest request of each kind to the built program, and checks the answers."""
import random
import sys

sys.dont_write_bytecode = True
from service import Customer, call, serve, timed

INVOICES = 1000  # the most that one receipt may pay


def run(token):
    customer = Customer(token, "Acme", "MUMA12345B")

    def bill(number, fee, lines=1, description="Fees"):
        line = {"description": description, "section": "194J", "amount": fee}
        body = {"number": number, "issued_on": "2026-04-05", "lines": [line] * lines}
        return customer.post("/invoices", **body)

    def file(what, replaces, lines):
        body = {"year": "2026-27", "quarter": 1, "replaces": replaces, "lines": lines}
        return customer.timed_post(what, "/statements", **body)

    largest = timed("an invoice of 1,000 lines", lambda: bill("MAX", 100_000_000, 1000, "x" * 500))
    assert (largest["total"], largest["tax"]) == (100_000_000_000, 10_000_000_000)
    customer.timed_post("its rates refreshed", f"/invoices/{largest['id']}/refresh-rates")
    customer.delete(f"/invoices/{largest['id']}")

    taxes = {f"INV-{n}": 1000 + n * n for n in range(INVOICES)}
    withheld = sum(taxes.values())
    timed("1,000 invoices", lambda: [bill(number, tax * 10) for number, tax in taxes.items()])
    payments = [{"invoice": number, "cash": tax * 9} for number, tax in taxes.items()]
    body = {"reference": "R", "received_on": "2026-05-10", "payments": payments}
    receipt = customer.timed_post("one receipt for them all", "/receipts", **body)

    statement = file("one lump that leaves one out", None, [{"tax": withheld - taxes["INV-500"]}])
    missing = customer.get("/deductions?only_unsupported=true")["items"]
    assert [deduction["invoice"] for deduction in missing] == ["INV-500"], missing

    lines = [{"tax": withheld, "invoices": list(taxes)}]
    statement = file("a line that names them all", statement["id"], lines)
    assert statement["unmatched"] == 0 and statement["reopened"] == []

    # No lump of whole rupees comes to these, so every search runs to its limit.
    lines = [{"tax": 100_000.5 + n} for n in range(2000)]
    statement = file("2,000 lines that fit nothing", statement["id"], lines)
    customer.post("/statements", year="2026-27", quarter=2, lines=[{"tax": 10_000.5}] * 2000)
    reported = sum(line["tax"] for line in lines) + 10_000.5 * 2000
    timed("one more invoice after that", lambda: bill("NEXT", 1000))
    documented = reported - 100  # The second quarter's lines wait for that invoice's tax first.

    [year] = timed("the years", lambda: call(token, "GET", "/years"))["items"]
    assert (year["withheld"], year["documented"]) == (withheld, documented), year
    [chased] = timed("who to chase", lambda: call(token, "GET", "/unsupported"))["items"]
    assert chased["unsupported"] == withheld - documented, chased

    # Two unpaid invoices make up the first line, so all of the quarter's lumps are sought again.
    bill("LAST", 2000)
    statement = file("a lump that may not wait", statement["id"], [{"tax": 300}] + lines[1:])
    assert statement["unmatched"] == 0, statement["unmatched"]

    path = f"/receipts/{receipt['id']}"
    timed("the receipt taken back", lambda: customer.delete(path))
    assert call(token, "GET", "/unsupported")["items"] == []


def run_overlapping_names(token):
    """Files statements of 2,000 lines that each name 40 of 2,000 invoices, and report every rupee."""
    customer = Customer(token, "Bharat", "DELB54321C")

    rng = random.Random(1)
    taxes = {f"{n:04}": rng.randrange(1000, 50_000) for n in range(2000)}
    numbers = list(taxes)
    for number, tax in taxes.items():
        line = {"description": "Fees", "section": "194J", "amount": tax * 10}
        customer.post("/invoices", number=number, issued_on="2026-04-05", lines=[line])
    for first in (0, INVOICES):
        payments = [{"invoice": n, "cash": taxes[n] * 9} for n in numbers[first:first + INVOICES]]
        body = {"reference": f"R{first}", "received_on": "2026-05-10", "payments": payments}
        customer.post("/receipts", **body)

    scattered = [
        {"tax": tax, "invoices": [number] + rng.sample(numbers, 39)} for number, tax in taxes.items()
    ]

    # Each line reaches one invoice further than the last, and has a quarter of a rupee too much
    # for its own. Room is only at the chain's end, so every line's way there has another length.
    chain = [
        {"tax": taxes[number] + 0.25, "invoices": numbers[max(at - 38, 0):at + 2]}
        for at, number in enumerate(numbers)
    ]
    chain[-1]["tax"] -= 500

    replaces = None
    for what, lines in [("at random", scattered), ("in a chain", chain[::-1])]:
        body = {"year": "2026-27", "quarter": 1, "replaces": replaces, "lines": lines}
        statement = customer.timed_post(f"2,000 lines of 40 names, {what}", "/statements", **body)
        assert statement["unmatched"] == 0 and statement["reopened"] == []
        assert call(token, "GET", "/unsupported")["items"] == []
        replaces = statement["id"]


def run_shared_advance(token, count=300):
    """Sets one advance against many invoices, and makes changes that split it again for them all."""
    customer = Customer(token, "Chola", "CHEC12345D")

    def bill(number, **line):
        lines = [{"description": "Fees", **line}]
        return customer.post("/invoices", number=number, issued_on="2026-04-05", lines=lines)["id"]

    def use(invoice, amount):
        return customer.post(f"/invoices/{invoice}/advances", reference="ADV", amount=amount)

    def taxes_to_come():
        return {each["tax_to_come"] for each in customer.get("/invoices")["items"]}

    advance = {"section": "194J", "amount": 1000 * count, "cash": 900 * count}
    customer.post("/receipts", reference="ADV", received_on="2026-04-01", advance=advance)
    ids = [bill(f"INV-{n}", section="194J", amount=1000) for n in range(count)]
    timed(f"{count} parts of an advance", lambda: [use(invoice, 500) for invoice in ids])
    assert taxes_to_come() == {50}

    # This invoice has no tax, so the others take all that's left of the advance's.
    untaxed = bill("DUTY", amount=500 * count)
    paid = timed("the rest, whose tax is passed on", lambda: use(untaxed, 500 * count))
    assert paid["withheld"] == 0 and taxes_to_come() == {0}

    path = f"/invoices/{untaxed}/advances/{paid['advances'][0]['id']}"
    timed("that part taken back", lambda: customer.delete(path))
    assert taxes_to_come() == {50}


def run_advance_over_years(token, count=300):
    """Spreads one advance over three years' invoices, and names the last year's in 2,000 lines."""
    customer = Customer(token, "Eicher", "PNEE12345F")

    advance = {"section": "194J", "amount": 1000 * count, "cash": 900 * count}
    customer.post("/receipts", reference="ADV", received_on="2030-04-01", advance=advance)
    for n in range(count):
        line = {"description": "Fees", "section": "194J", "amount": 1000}
        issued_on = f"{2030 + n % 3}-04-05"
        invoice = customer.post("/invoices", number=f"{n}", issued_on=issued_on, lines=[line])
        customer.post(f"/invoices/{invoice['id']}/advances", reference="ADV", amount=1000)

    # They report 12,000, of which the invoices that they name have 10,000.
    rng, last_year = random.Random(1), [f"{n}" for n in range(2, count, 3)]
    lines = [{"tax": 6, "invoices": rng.sample(last_year, 60)} for _ in range(2000)]
    customer.post("/statements", year="2032-33", quarter=1, lines=lines)

    years = timed("the years by invoice", lambda: call(token, "GET", "/years?by=invoice"))["items"]
    assert [(year["withheld"], year["documented"]) for year in years[-3:]] == [
        (10_000, 0), (10_000, 0), (10_000, 10_000)], years
    assert years[-1]["unmatched"] == 2000, years
    [row] = timed("one of them", lambda: call(token, "GET", "/years/2030-31?by=invoice"))["items"]
    assert (row["documented_in_other_years"], row["unsupported"]) == (0, 10_000), row

    # These name the advance too, so what's left of them goes to the earliest year.
    lines = [{"tax": 6, "invoices": [f"{n % count}"], "advances": ["ADV"]} for n in range(2000)]
    body = {"year": "2030-31", "quarter": 1, "lines": lines}
    statement = customer.timed_post("2,000 lines that name the advance", "/statements", **body)
    assert statement["unmatched"] == 0, statement["unmatched"]
    years = call(token, "GET", "/years?by=invoice")["items"]
    assert [year["documented"] for year in years[-3:]] == [7998, 4002, 10_000], years


def run_credit_notes(token, count=100):
    """Credits the largest invoice on many days, after a payment that took half of those notes."""
    customer = Customer(token, "Deccan", "HYDD12345E")

    def credit(n):
        note = {"issued_on": f"{2200 - n}-04-05", "line": n + 1, "amount": 100_000_000}
        return customer.post(f"/invoices/{invoice['id']}/credit-notes", number=f"C{n}", **note)

    lines = [{"description": "Fees", "section": "194J", "amount": 100_000_000}] * 1000
    invoice = customer.post("/invoices", number="MAX", issued_on="2026-04-05", lines=lines)
    taken = 100_000_000 * count // 2
    tax = (invoice["total"] - taken) // 10
    payments = [{"invoice": "MAX", "cash": 9 * tax}]
    customer.post("/receipts", reference="R", received_on="2026-05-10", payments=payments)

    credited = timed(f"{count} credit notes", lambda: [credit(n) for n in range(count)])[-1]
    assert (credited["withheld"], credited["open"]) == (tax, -taken)


serve(run, run_overlapping_names, run_shared_advance, run_advance_over_years, run_credit_notes)
