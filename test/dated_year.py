#!/usr/bin/env python3
"""Matches a year of 8,000 deductions, with a dated line for each, on the built program.

Entering 8,000 invoices takes a minute, so by default 400 are each paid in 20 parts. For the full
size, pass the number of invoices, as slow/dated_year.sh does.
"""
import datetime
import random
import sys

sys.dont_write_bytecode = True
from service import Customer, call, serve, timed

DEDUCTIONS = 8000
INVOICES = int(sys.argv[1]) if sys.argv[1:] else 400
PARTS = DEDUCTIONS // INVOICES
FIRST_DAYS = [0, 91, 183, 275, 365]  # of each quarter, and of the next year


def date(day):
    return str(datetime.date(2026, 4, 1) + datetime.timedelta(day))


def day_of(n):
    """Each quarter has 2,000 deductions, which is the most lines that a statement may have."""
    quarter, place = divmod(n, 2000)
    first, end = FIRST_DAYS[quarter:quarter + 2]
    return first + place * (end - first) // 2000


def run(token):
    customer = Customer(token, "Acme", "MUMA12345B")
    taxes = random.Random(1).sample(range(1000, 50_000), DEDUCTIONS)
    withheld = sum(taxes)
    current = [None] * 4

    def bill(number, day, tax):
        line = {"description": "Fees", "section": "194J", "amount": tax * 10}
        customer.post("/invoices", number=number, issued_on=date(day), lines=[line])

    def enter_books():
        for first in range(0, DEDUCTIONS, PARTS):
            bill(f"INV-{first // PARTS}", day_of(first), sum(taxes[first:first + PARTS]))

        # A receipt pays an invoice only once, so each part of a quarter's invoices has its own.
        for quarter in range(4):
            for first in range(2000 * quarter, 2000 * quarter + max(PARTS, 2)):
                payments = [
                    {"invoice": f"INV-{n // PARTS}", "cash": taxes[n] * 9, "stated": taxes[n]}
                    for n in range(first, 2000 * (quarter + 1), max(PARTS, 2))
                ]
                on = date(FIRST_DAYS[quarter + 1] - 1)
                customer.post("/receipts", reference=f"R{first}", received_on=on, payments=payments)

    def file(what, line):
        for at in range(4):
            lines = [line(n) for n in range(2000 * at, 2000 * (at + 1))]
            body = {"year": "2026-27", "quarter": at + 1, "replaces": current[at], "lines": lines}
            statement = customer.timed_post(f"{what}, quarter {at + 1}", "/statements", **body)
            current[at] = statement["id"]

    def documented():
        [year] = call(token, "GET", "/years")["items"]
        assert year["withheld"] == withheld, year
        by_invoice = timed("the years by invoice", lambda: call(token, "GET", "/years?by=invoice"))
        assert by_invoice["items"] == [year], by_invoice
        return year["documented"]

    timed(f"{INVOICES} invoices and their receipts", enter_books)

    file("exact lines", lambda n: {"tax": taxes[n] * (n != 500), "dated": date(day_of(n))})
    [missing] = customer.get("/deductions?only_unsupported=true")["items"]
    assert (missing["unsupported"], missing["status"]) == (taxes[500], "unreported"), missing

    # No lump of whole rupees comes to these, so every search runs to its limit.
    file("lines that fit nothing", lambda n: {"tax": taxes[n] - 0.5, "dated": date(day_of(n))})
    assert documented() == withheld - DEDUCTIONS / 2

    # The nearest deductions are now later lines' own, so the oldest are reached only by moving lines.
    def late(n):
        day = min(day_of(n) + 100, FIRST_DAYS[n // 2000 + 1] - 1)
        return {"tax": taxes[n] + 0.5, "dated": date(day)}

    file("lines that are dated late", late)
    assert documented() == withheld

    for event in ["payment", "booking"]:
        timed(f"a change to {event}", lambda: customer.patch(deducts_on=event))
    assert documented() == withheld
    timed("one more invoice after that", lambda: bill("NEXT", 364, 100))
    timed("who to chase", lambda: call(token, "GET", "/unsupported"))


serve(run)
