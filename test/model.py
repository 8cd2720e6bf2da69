#!/usr/bin/env python3
"""Checks what the built program prints against exact fractions, for every mix of decimal places."""
import itertools
import json
import math
import os
import random
import re
import subprocess
from fractions import Fraction

PLACES = {"JPY": 0, "USD": 2, "KWD": 3, "CLF": 4}

# Each condition, with the share of the goods that it needs. No refund reaches 2.
CONDITIONS = [
    ("never", 2),
    ("any_refund", 0),
    ({"at_least_percent": 62.5}, Fraction(5, 8)),
    ("full_refund", 1),
]


def exact(number):
    return Fraction(str(number))


def rounded(amount, places):
    return Fraction(math.floor(amount * 10**places + Fraction(1, 2)), 10**places)


def make_order(rng, buyer, seller):
    unit = 10 ** PLACES[buyer]
    pieces = [rng.randint(1, 5000) for _ in range(rng.randint(1, 5))]
    return {
        "id": buyer + seller,
        "buyer_currency": buyer,
        "seller_currency": seller,
        "rate": rng.randint(1, 99_999) / 10 ** rng.randint(2, 7),
        "goods": (sum(pieces) + rng.choice([0, 0, 1, 3000])) / unit,
        "shipping": rng.randint(0, 900) / unit,
        "commission_percent": rng.randint(0, 3000) / 100,
        "refund": [piece / unit for piece in pieces],
    }


def at_once(order, needed, refunded):
    """The columns of a statement, for a refund in one piece."""
    places, rate = PLACES[order["seller_currency"]], exact(order["rate"])
    shipping = exact(order["shipping"]) if refunded >= needed * exact(order["goods"]) else 0
    goods = rounded(refunded * rate, places)
    converted = goods + rounded(shipping * rate, places)
    commission = rounded(goods * exact(order["commission_percent"]) / 100, places)
    return [refunded, shipping, refunded + shipping, converted, commission, converted - commission]


def old_harms(order, needed, pieces):
    """How much of each harm the old function does on these pieces."""
    rate, goods, shipping = (exact(order[name]) for name in ["rate", "goods", "shipping"])
    seen = [rounded(piece, 2) for piece in pieces]
    converted = [rounded(piece * rate, 2) for piece in seen]
    commission = sum(rounded(c * exact(order["commission_percent"]) / 100, 2) for c in converted)
    met = [n for n in range(1, len(seen) + 1) if sum(seen[:n]) >= needed * rounded(goods, 2)]
    shipped = rounded(shipping, 2) if met else 0

    _, shipping_owed, to_buyer, _, _, from_seller = at_once(order, needed, sum(pieces))
    seller = from_seller - (sum(converted) + rounded(shipped * rate, 2) - commission)
    buyer = sum(seen) + shipped - to_buyer
    return {
        "seller gains": seller,
        "seller loses": -seller,
        "buyer gains": buyer,
        "buyer loses": -buyer,
        "commission over-returned": commission - at_once(order, needed, goods)[4],
        "shipping refunded early": shipped if met and sum(pieces[: met[0]]) < needed * goods else 0,
        "shipping not refunded": 0 if shipped else shipping_owed,
    }


def check_statement(order, needed, text):
    *rows, total = [[exact(cell) for cell in line.split()[1:]] for line in text.splitlines()[3:-2]]
    assert [row[0] for row in rows] == [exact(piece) for piece in order["refund"]], text
    for count in range(1, len(rows) + 1):
        sums = [sum(column) for column in zip(*rows[:count])]
        assert sums == at_once(order, needed, sums[0]), text
    assert total == sums, text


def check_audit(order, needed, text):
    findings = re.findall(r"^  (\S.*?) +[\d,]+ +([\d.]+) [A-Z]{3}  (.+)$", text, re.MULTILINE)
    for harm, worst, sequence in findings:
        pieces = []
        for run in sequence.split(" + "):
            repeats, _, piece = run.rpartition(" x ")
            pieces += [exact(piece)] * int(repeats or 1)
        assert sum(pieces) == sum(exact(piece) for piece in order["refund"]), text
        assert old_harms(order, needed, pieces)[harm] == exact(worst), text
    return {harm for harm, _, _ in findings}


def sections(arguments, source, exit_code):
    command = [os.environ["PROGRAM"], *arguments]
    done = subprocess.run(command, input=source, capture_output=True, text=True)
    assert done.returncode == exit_code, done.stderr
    return done.stdout.split("\n\n")


def main():
    rng, harms = random.Random(1), set()
    for condition, needed in CONDITIONS * 5:
        orders = [make_order(rng, *pair) for pair in itertools.product(PLACES, PLACES)]
        source = json.dumps({"policy": {"refund_shipping": condition}, "orders": orders})
        statements = sections(["settle"], source, 0)
        *audits, _summary = sections(["audit", "--tries", "300"], source, 1)
        for order, statement, audit in zip(orders, statements, audits, strict=True):
            check_statement(order, needed, statement)
            harms |= check_audit(order, needed, audit)
    assert len(harms) == 7, harms


main()
