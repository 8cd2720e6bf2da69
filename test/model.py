#!/usr/bin/env python3
"""Checks what the built program prints against exact fractions, for every mix of decimal places."""
import collections
import itertools
import json
import math
import os
import random
import re
import subprocess
from fractions import Fraction

PLACES = {"JPY": 0, "USD": 2, "KWD": 3, "CLF": 4, "KRW": 0, "EUR": 2, "BHD": 3, "UYW": 4}
SELLERS = ["", "Ada", "ada", "Ada B", 'Sato, "Ken"', "a\nb", "\uff21", "\U0001f600", "=a,b", "\x9b2K"]
NEVER = 2  # No refund reaches twice the goods.

# Each condition, with the share of the goods that it needs.
CONDITIONS = [
    ("never", NEVER),
    ("any_refund", 0),
    ({"at_least_percent": 62.5}, Fraction(5, 8)),
    ("full_refund", 1),
]

# A statement's columns, before any return fee.
Reversal = collections.namedtuple(
    "Reversal", "goods shipping to_buyer converted commission from_seller"
)

# What the old function books for a piece. `to_buyer` includes `shipping`.
Booking = collections.namedtuple("Booking", "to_buyer from_seller commission shipping")

# A payment or a correction.
Amounts = collections.namedtuple("Amounts", "to_buyer from_seller")

Row = collections.namedtuple("Row", "entry to_buyer from_seller overpaid")


def exact(number):
    return Fraction(str(number))


def rounded(amount, places):
    return Fraction(math.floor(amount * 10**places + Fraction(1, 2)), 10**places)


def make_order(rng, buyer, seller, most_pieces, largest_piece):
    unit = 10 ** PLACES[buyer]
    pieces = [rng.randint(1, largest_piece) for _ in range(rng.randint(1, most_pieces))]
    own = {"refund_shipping": rng.choice(CONDITIONS)[0]} if rng.random() < 0.25 else {}
    goods, shipping = sum(pieces) + rng.choice([0, 0, 1, 3000]), rng.randint(0, 900)
    if rng.random() < 0.5:
        fee = rng.choice([0, pieces[0], *rng.sample(range(2 * largest_piece), 4)])
        own["return_fee"] = min(fee, goods + shipping) / unit
    return own | {
        "id": buyer + seller,
        "buyer_currency": buyer,
        "seller_currency": seller,
        "rate": 1 if buyer == seller else rng.randint(1, 99_999) / 10 ** rng.randint(2, 7),
        "goods": goods / unit,
        "shipping": shipping / unit,
        "commission_percent": rng.randint(0, 3000) / 100,
        "kept_fees": rng.randint(0, 90) / 10 ** PLACES[seller],
        "refund": [piece / unit for piece in pieces],
    }


def at_once(order, needed, refunded):
    """What a refund in one piece reverses."""
    places, rate = PLACES[order["seller_currency"]], exact(order["rate"])
    shipping = exact(order["shipping"]) if refunded >= needed * exact(order["goods"]) else 0
    goods = rounded(refunded * rate, places)
    converted = goods + rounded(shipping * rate, places)
    commission = rounded(goods * exact(order["commission_percent"]) / 100, places)
    return Reversal(
        goods=refunded,
        shipping=shipping,
        to_buyer=refunded + shipping,
        converted=converted,
        commission=commission,
        from_seller=converted - commission,
    )


def whole_sale(order):
    """With a condition that's always met, a full refund undoes just what the sale did."""
    return at_once(order, 0, exact(order["goods"]))


def fees_taken(order, needed, pieces):
    """The return fee comes off the first piece. What would charge the buyer waits for the next."""
    taken, waiting, given = [], exact(order.get("return_fee", 0)), 0
    for refunded in itertools.accumulate(pieces):
        gives = at_once(order, needed, refunded).to_buyer - given
        taken.append(min(waiting, gives))
        waiting, given = waiting - taken[-1], given + gives
    return taken


def old_bookings(order, needed, pieces):
    """The old function, which rounds each piece alone, and every amount to two places."""
    rate, goods, shipping = (exact(order[name]) for name in ["rate", "goods", "shipping"])
    bookings, refunded = [], 0
    is_waiting = needed != NEVER  # Goods that round to nothing would meet any share.
    for piece in (rounded(piece, 2) for piece in pieces):
        refunded += piece
        shipped = 0
        if is_waiting and refunded >= needed * rounded(goods, 2):
            shipped, is_waiting = rounded(shipping, 2), False
        converted = rounded(piece * rate, 2)
        commission = rounded(converted * exact(order["commission_percent"]) / 100, 2)
        from_seller = converted - commission + rounded(shipped * rate, 2)
        bookings.append(Booking(piece + shipped, from_seller, commission, shipped))
    return bookings


def old_harms(order, needed, pieces):
    """How much of each harm the old function does on these pieces."""
    bookings = old_bookings(order, needed, pieces)
    booked = Booking(*map(sum, zip(*bookings)))
    owed = at_once(order, needed, sum(pieces))
    seller_gain = owed.from_seller - booked.from_seller
    buyer_gain = booked.to_buyer - (owed.to_buyer - sum(fees_taken(order, needed, pieces)))
    early_shipping = sum(
        booking.shipping
        for booking, refunded in zip(bookings, itertools.accumulate(pieces))
        if refunded < needed * exact(order["goods"])
    )
    return {
        "seller gains": seller_gain,
        "seller loses": -seller_gain,
        "buyer gains": buyer_gain,
        "buyer loses": -buyer_gain,
        "commission over-returned": booked.commission - whole_sale(order).commission,
        "shipping refunded early": early_shipping,
        "shipping not refunded": 0 if booked.shipping else owed.shipping,
    }


def harms_done(order, needed, pieces):
    return {harm: size for harm, size in old_harms(order, needed, pieces).items() if size > 0}


def currency_of(order, harm):
    is_sellers = harm.startswith(("seller", "commission"))
    return order["seller_currency" if is_sellers else "buyer_currency"]


def every_split(order, max_pieces):
    """Chooses the places to cut, which isn't how the program finds its splits."""
    unit = 10 ** PLACES[order["buyer_currency"]]
    total = int(sum(exact(piece) for piece in order["refund"]) * unit)
    for count in range(max_pieces):
        for cuts in itertools.combinations(range(1, total), count):
            yield [Fraction(b - a, unit) for a, b in itertools.pairwise([0, *cuts, total])]


def numbers(text):
    return [exact(number) for number in re.findall(r"-?\d+(?:\.\d+)?", text)]


def check_heading(order, text):
    refunded = sum(exact(piece) for piece in order["refund"])
    expected = [refunded, exact(order["goods"]), exact(order["rate"])]
    assert numbers(text.splitlines()[0]) == expected, text


def read_line(line, has_fee):
    """A statement's line as it would be with no return fee, and the fee that it shows."""
    goods, shipping, *rest = (exact(cell) for cell in line.split()[1:])
    fee, to_buyer, *sellers = rest if has_fee else [0, *rest]
    assert to_buyer >= 0, line
    return Reversal(goods, shipping, to_buyer + fee, *sellers), fee


def check_statement(order, needed, text):
    has_fee = order.get("return_fee", 0) > 0
    assert ("return fee" in text) == has_fee, text
    lines = [read_line(line, has_fee) for line in text.splitlines()[3:-2]]
    *rows, total = (reversal for reversal, _ in lines)
    pieces = [exact(piece) for piece in order["refund"]]
    assert [row.goods for row in rows] == pieces, text
    fees = fees_taken(order, needed, pieces)
    assert [fee for _, fee in lines] == [*fees, sum(fees)], text

    for count in range(1, len(rows) + 1):
        sums = Reversal(*map(sum, zip(*rows[:count])))
        assert sums == at_once(order, needed, sums.goods), text
    assert total == sums, text

    sale, kept_fees = whole_sale(order), exact(order["kept_fees"])
    paid = sale.from_seller - kept_fees
    balance = [paid, paid - total.from_seller, sale.commission - total.commission, kept_fees]
    assert numbers(" ".join(text.splitlines()[-2:])) == balance, text


def check_outcomes(order, needed, text):
    """Checks the lines above the search's table."""
    pieces = [exact(piece) for piece in order["refund"]]
    _, new, whole, given, *_ = text.splitlines()
    owed = at_once(order, needed, sum(pieces))
    fee = sum(fees_taken(order, needed, pieces))
    assert numbers(new) == [owed.to_buyer - fee, owed.from_seller], text
    for line, split in [(whole, [sum(pieces)]), (given, pieces)]:
        listed = re.findall(r"([a-z][a-z -]*) ([\d.]+) ([A-Z]{3})", line)
        sizes = {harm: exact(size) for harm, size, _ in listed}
        assert sizes == harms_done(order, needed, split), text
        assert all(code == currency_of(order, harm) for harm, _, code in listed), text


def check_findings(order, needed, text, max_pieces):
    """Replays each row's split. Returns each harm's count, worst size and number of pieces."""
    rows = re.findall(r"^  (\S.*?) +([\d,]+) +([\d.]+) ([A-Z]{3})  (.+)$", text, re.MULTILINE)
    findings = {}
    for harm, count, worst, code, sequence in rows:
        pieces = []
        for run in sequence.split(" + "):
            repeats, _, piece = run.rpartition(" x ")
            pieces += [exact(piece)] * int(repeats or 1)
        assert sum(pieces) == sum(exact(piece) for piece in order["refund"]), text
        assert len(pieces) <= max_pieces and code == currency_of(order, harm), text
        assert old_harms(order, needed, pieces)[harm] == exact(worst), text
        findings[harm] = (int(count.replace(",", "")), exact(worst), len(pieces))
    return findings


def check_coverage(order, needed, text, findings, max_pieces, tries):
    """Returns whether the search was a full one, in which case it's repeated here."""
    splits = list(itertools.islice(every_split(order, max_pieces), tries + 1))
    if len(splits) > tries:
        assert f"Old, on {tries:,} splits (a sample):" in text, text
        return False

    noun = "split" if len(splits) == 1 else "splits"
    assert f"Old, on {len(splits):,} {noun} (all that --max-pieces allows):" in text, text
    done = collections.defaultdict(list)
    for pieces in splits:
        for harm, size in harms_done(order, needed, pieces).items():
            done[harm].append((size, len(pieces)))
    expected = {
        harm: (len(cases), *max(cases, key=lambda case: (case[0], -case[1])))
        for harm, cases in done.items()
    }
    assert findings == expected, text
    return True


def check_threshold(order, needed, text, findings):
    """A percentage's search has to cut just short of it, so it finds any harm that's done there."""
    unit = 10 ** PLACES[order["buyer_currency"]]
    short = Fraction(math.ceil(needed * exact(order["goods"]) * unit) - 1, unit)
    refunded = sum(exact(piece) for piece in order["refund"])
    if 0 < short < refunded:
        for harm, size in harms_done(order, needed, [short, refunded - short]).items():
            assert harm in findings and findings[harm][1] >= size, text


def payments(order, needed):
    """What each piece comes to for the buyer and the seller."""
    totals, pieces = [Amounts(0, 0)], [exact(piece) for piece in order["refund"]]
    for refunded in itertools.accumulate(pieces):
        owed = at_once(order, needed, refunded)
        totals.append(Amounts(owed.to_buyer, owed.from_seller))
    steps = zip(itertools.pairwise(totals), fees_taken(order, needed, pieces))
    return [
        Amounts(after.to_buyer - before.to_buyer - fee, after.from_seller - before.from_seller)
        for (before, after), fee in steps
    ]


def old_payments(order, needed):
    """What the old function books for each piece, for the buyer and the seller."""
    bookings = old_bookings(order, needed, [exact(piece) for piece in order["refund"]])
    return [Amounts(booking.to_buyer, booking.from_seller) for booking in bookings]


def shown(amount, code):
    """With the currency's places, or as many more as it takes."""
    places = next(n for n in range(PLACES[code], 5) if rounded(amount, n) == amount)
    return f"{float(amount):.{places}f}"


def as_json(amounts):
    return [{"to_buyer": float(a), "from_seller": float(b)} for a, b in amounts]


def from_json(entries):
    return [Amounts(exact(entry["to_buyer"]), exact(entry["from_seller"])) for entry in entries]


def money(order, amounts):
    codes = order["buyer_currency"], order["seller_currency"]
    return " and ".join(f"{shown(n, code)} {code}" for n, code in zip(amounts, codes))


def refusal(order, number, was, now):
    return (
        f"refunds: order {order['id']}: piece {number} was paid as {money(order, was)}, "
        f"but comes to {money(order, now)}\n"
    )


def fee_refusals(orders):
    return [
        f"refunds: order {order['id']}: return_fee is more than the goods and shipping\n"
        for order in orders
        if exact(order.get("return_fee", 0)) > exact(order["goods"]) + exact(order["shipping"])
    ]


def edited(rng, order):
    """Changes one thing that the order's pieces may depend on, or nothing."""
    edits = [
        {},
        {"refund_shipping": rng.choice(CONDITIONS)[0]},
        {"refund": order["refund"][::-1]},
        {"shipping": 0},
        {"return_fee": 1},
        {"commission_percent": 10},
        {"rate": 1},
    ]
    return order | rng.choice(edits)


def check_payments(rng, orders, condition):
    """Pays each order's first pieces, and then edits it. Returns whether settle refuses them."""
    unpaid, with_paid, refusals = [], [], []
    for order in orders:
        paid = payments(order, share_needed(order, condition))
        paid = paid[: rng.randint(0, len(paid))]
        order = edited(rng, order)
        unpaid.append(order)
        with_paid.append(order | {"paid": as_json(paid)})
        due = payments(order, share_needed(order, condition))
        refusals += [
            refusal(order, number, was, now)
            for number, (was, now) in enumerate(zip(paid, due), 1)
            if was != now
        ]

    refusals = fee_refusals(unpaid) + refusals
    expected = (2, "", refusals[0]) if refusals else run(["settle"], unpaid, condition)
    assert run(["settle"], with_paid, condition) == expected, with_paid
    assert refusals or expected[0] == 0, expected
    return bool(refusals)


def before_fee(order, needed):
    """What the new function and the old one give each piece, with no return fee."""
    return zip(payments(order | {"return_fee": 0}, needed), old_payments(order, needed))


def less_some_fee(rng, order, amounts):
    fee = exact(order.get("return_fee", 0))
    taken = rng.choice([0, fee, rounded(fee / 3, places_of(order)[0])])
    return Amounts(max(amounts.to_buyer - taken, 0), amounts.from_seller)


def partly_paid(rng, order, condition):
    """Has either function pay each of the first pieces, and books some arbitrary corrections."""
    needed = share_needed(order, condition)
    paid = [
        rng.choice([new, old, less_some_fee(rng, order, rng.choice(both))])
        for new, old, both in zip(
            payments(order, needed), old_payments(order, needed), before_fee(order, needed)
        )
    ]
    units = [10**places for places in places_of(order)]
    order = order | {
        "seller": rng.choice(SELLERS),
        "paid": as_json(paid[: rng.randint(0, len(paid))]),
    }
    corrections = [
        [Fraction(rng.randint(-3000, 3000), unit) for unit in units]
        for _ in range(rng.choice([0, 0, 0, 1, 7]))
    ]
    if corrections:
        # The last one brings each side to one of its limits, or to somewhere between them.
        for side, (least, most) in enumerate(correction_limits(order)):
            between = rounded(least + (most - least) * exact(rng.random()), places_of(order)[side])
            total = rng.choice([least, most, between, between])
            corrections[-1][side] += total - sum(booked[side] for booked in corrections)
    return order | {"corrections": as_json(corrections)}


def places_of(order):
    return PLACES[order["buyer_currency"]], PLACES[order["seller_currency"]]


def correction_limits(order):
    """The least and the most that corrections can add up to, for the buyer and for the seller."""
    sale, paid = whole_sale(order), from_json(order["paid"])
    most = Amounts(to_buyer=sale.to_buyer, from_seller=sale.converted)
    return [
        (-rounded(sum(payment[side] for payment in paid), places), most[side])
        for side, places in enumerate(places_of(order))
    ]


def correction_refusals(order):
    codes = order["buyer_currency"], order["seller_currency"]
    totals = [sum(booked[side] for booked in from_json(order["corrections"])) for side in (0, 1)]
    return [
        f"refunds: order {order['id']}: corrections of {shown(total, code)} {code} are too large\n"
        for total, code, (least, most) in zip(totals, codes, correction_limits(order))
        if not least <= total <= most
    ]


def mistyped(rng, order):
    """Books one more correction, of a smallest unit or of thousands."""
    size = rng.choice([1, 3000])
    slip = [Fraction(rng.randint(-size, size), 10**places) for places in places_of(order)]
    return order | {"corrections": order["corrections"] + as_json([slip])}


def rows_due(order, needed):
    pieces, paid = payments(order, needed), from_json(order["paid"])
    rows = [Row(n, *amounts, 0) for n, amounts in enumerate(pieces, 1) if n > len(paid)]
    buyer, seller = (
        sum(piece[side] for piece in pieces[: len(paid)])
        - rounded(sum(payment[side] for payment in paid), PLACES[order[currency]])
        - sum(booked[side] for booked in from_json(order["corrections"]))
        for side, currency in enumerate(["buyer_currency", "seller_currency"])
    )
    overpaid = max(-buyer - sum(row.to_buyer for row in rows), 0)
    correction = (buyer + overpaid, seller, overpaid)
    return rows + [Row("correction", *correction)] * any(correction)


def harmless(name):
    name = re.sub("[\x00-\x1f\x7f-\x9f]", lambda found: f"\\u{ord(found[0]):04x}", name)
    return "'" + name if name.startswith(tuple("=+-@")) else name


def csv_text(header, lines):
    def field(text):
        return '"' + text.replace('"', '""') + '"' if re.search('[,"]', text) else text

    return header + "\n" + "".join(",".join(map(field, line)) + "\n" for line in lines)


def check_sheets(orders, condition):
    """Checks the rows and the totals. Returns each order's rows."""
    all_rows = [rows_due(order, share_needed(order, condition)) for order in orders]
    lines, totals = [], collections.defaultdict(lambda: [0, 0])
    for order, rows in zip(orders, all_rows):
        buyer, seller = order["buyer_currency"], order["seller_currency"]
        for entry, to_buyer, from_seller, overpaid in rows:
            amounts = [shown(to_buyer, buyer), buyer, shown(from_seller, seller), seller]
            names = [harmless(order["id"]), harmless(order["seller"])]
            lines.append([*names, str(entry), *amounts, shown(overpaid, buyer)])
            totals[order["seller"], seller][entry == "correction"] += from_seller

    header = "order,seller,entry,to_buyer,buyer_currency,from_seller,seller_currency,overpaid"
    assert run(["reconcile"], orders, condition) == (0, csv_text(header, lines), ""), orders
    lines = [
        [harmless(name), code, *(shown(amount, code) for amount in [*sums, sum(sums)])]
        for (name, code), sums in sorted(totals.items())
    ]
    expected = csv_text("seller,currency,pieces,corrections,from_seller", lines)
    assert run(["reconcile", "--totals"], orders, condition) == (0, expected, ""), orders
    return all_rows


def with_rows_recorded(order, rows):
    paid, corrections = [], []
    for row in rows:
        (corrections if row.entry == "correction" else paid).append((row.to_buyer, row.from_seller))
    return order | {
        "paid": order["paid"] + as_json(paid),
        "corrections": order["corrections"] + as_json(corrections),
    }


def check_round(orders, condition):
    """Reconciles, records the rows and reconciles again. Returns how many buyers stay overpaid."""
    recorded = list(map(with_rows_recorded, orders, check_sheets(orders, condition)))
    left = [row for rows in check_sheets(recorded, condition) for row in rows]
    assert all(row == Row("correction", 0, 0, row.overpaid) for row in left), recorded
    return len(left)


def check_edits(orders, condition):
    """Takes orders that were edited once partly paid. Returns whether reconcile refuses them."""
    refusals = fee_refusals(orders)
    for order in orders:
        needed = share_needed(order, condition)
        each = zip(from_json(order["paid"]), payments(order, needed), before_fee(order, needed))
        fee = exact(order.get("return_fee", 0))
        refusals += [
            refusal(order, number, was, now)
            for number, (was, now, both) in enumerate(each, 1)
            if not any(
                was.from_seller == full.from_seller and 0 <= full.to_buyer - was.to_buyer <= fee
                for full in both
            )
        ]

    refusals += [message for order in orders for message in correction_refusals(order)]
    if refusals:
        assert run(["reconcile"], orders, condition) == (2, "", refusals[0]), orders
    else:
        check_sheets(orders, condition)
    return bool(refusals)


def run(arguments, orders, condition):
    source = json.dumps({"policy": {"refund_shipping": condition}, "orders": orders})
    command = [os.environ["PROGRAM"], *arguments]
    done = subprocess.run(command, input=source, capture_output=True, text=True)
    return done.returncode, done.stdout, done.stderr


def sections(arguments, orders, condition, expected_code):
    exit_code, output, errors = run(arguments, orders, condition)
    assert exit_code == expected_code, errors
    return output.split("\n\n")


def share_needed(order, file_condition):
    condition = order.get("refund_shipping", file_condition)
    return next(share for written, share in CONDITIONS if written == condition)


def check_orders(orders, condition, max_pieces, tries):
    """Returns the harms that were found, and how many of the searches were full ones."""
    statements = sections(["settle"], orders, condition, 0)
    options = ["--max-pieces", str(max_pieces), "--tries", str(tries)]
    *audits, summary = sections(["audit", *options], orders, condition, 1)
    harms, full_searches, affected = set(), 0, 0
    for order, statement, audit in zip(orders, statements, audits, strict=True):
        needed = share_needed(order, condition)
        check_heading(order, statement)
        check_statement(order, needed, statement)
        check_heading(order, audit)
        check_outcomes(order, needed, audit)
        findings = check_findings(order, needed, audit, max_pieces)
        full_searches += check_coverage(order, needed, audit, findings, max_pieces, tries)
        if "at_least_percent" in order.get("refund_shipping", condition):
            check_threshold(order, needed, audit, findings)
        harms |= findings.keys()
        affected += bool(findings or harms_done(order, needed, list(map(exact, order["refund"]))))
    assert numbers(summary) == [affected, len(orders)], summary
    return harms, full_searches


def main():
    rng, harms, full_searches = random.Random(1), set(), 0
    # Only different currencies can have the same places and a rate other than 1.
    codes, twins = list(PLACES)[:4], list(PLACES)[4:]
    currencies = [*itertools.product(codes, codes), *zip(codes, twins)]
    for condition, _ in CONDITIONS * 5:
        orders = [make_order(rng, *pair, 5, 5000) for pair in currencies]
        harms |= check_orders(orders, condition, max_pieces=6, tries=300)[0]
    assert len(harms) == 7, harms

    # These are small enough to search in full, though some take several batches of splits.
    for condition, _ in CONDITIONS:
        orders = [make_order(rng, *pair, 2, 25) for pair in currencies]
        full_searches += check_orders(orders, condition, max_pieces=3, tries=1300)[1]
    assert full_searches == len(CONDITIONS) * len(currencies)

    refused = collections.Counter()
    for condition, _ in CONDITIONS * 40:
        orders = [make_order(rng, *pair, 5, 5000) for pair in rng.sample(currencies, 2)]
        refused[check_payments(rng, orders, condition)] += 1
    assert min(refused[True], refused[False]) >= 40, refused

    overpaid, refused, slips = 0, collections.Counter(), collections.Counter()
    for condition, _ in CONDITIONS * 20:
        orders = [make_order(rng, *pair, 5, rng.choice([9, 5000])) for pair in currencies]
        orders = [partly_paid(rng, order, condition) for order in orders]
        overpaid += check_round(orders, condition)
        refused[check_edits([edited(rng, o) for o in rng.sample(orders, 2)], condition)] += 1
        slips[check_edits([mistyped(rng, rng.choice(orders))], condition)] += 1
    assert overpaid >= 40 and min(refused[True], refused[False]) >= 20, (overpaid, refused)
    assert min(slips[True], slips[False]) >= 20, slips


main()
