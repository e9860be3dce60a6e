#!/usr/bin/env python3
"""Audits what the built program prints and saves, from nothing but the policies that it's given."""
import calendar
import os
import random
import subprocess
from datetime import date
from xml.etree import ElementTree

SVG = "{http://www.w3.org/2000/svg}"


def month_number(text):
    return int(text[:4]) * 12 + int(text[5:7]) - 1


def day_in(month, day):
    year, index = divmod(month, 12)
    return date(year, index + 1, min(day, calendar.monthrange(year, index + 1)[1]))


def unearned(policy, month):
    written, term, premium, method = policy
    start = month_number(str(written))
    if method == "daily":
        whole = (day_in(start + term, written.day) - written).days
        earned = (day_in(month, 31) - written).days + 1
    elif method == "24ths":
        whole, earned = 2 * term, 2 * (month - start) + 1
    else:
        weights = range(term, 0, -1)
        whole, earned = sum(weights), sum(weights[: month - start + 1])
    return (2 * premium * max(whole - earned, 0) + whole) // (2 * whole)


def random_book(count, first_year, years):
    return [
        (
            day_in(first_year * 12 + random.randrange(12 * years), random.randint(1, 31)),
            random.choice([1, 3, 6, 12, 12, 36]),
            random.randrange(10_000_000),
            random.choice(["daily", "24ths", "rule of 78"]),
        )
        for _ in range(count)
    ]


def cents(text):
    return None if text == "-" else int(text.replace(",", "").replace(".", ""))


def run(policies, first, last, out):
    """Returns the printed months, rows and totals, having checked that each column adds up."""
    with open("book.csv", "w") as book:
        book.write("written,term_months,premium_cents,method\n")
        book.writelines("%s,%d,%d,%s\n" % policy for policy in policies)
    command = [os.environ["PROGRAM"], "book.csv", "--from", first, "--to", last, "--out", out]
    printed = subprocess.run(command, check=True, stdout=subprocess.PIPE, text=True).stdout
    header, *body, footer = [line.split() for line in printed.splitlines()[2:]]
    months = [month_number(text) for text in header[1:]]
    assert months == list(range(month_number(first), month_number(last) + 1))
    rows = {month_number(line[0]): [cents(text) for text in line[1:]] for line in body}
    totals = [cents(text) for text in footer[1:]]
    assert totals == [sum(row[at] or 0 for row in rows.values()) for at in range(len(months))]
    return months, rows, totals


def audit_amounts(policies, months, rows):
    expected = {}
    for policy in policies:
        start = month_number(str(policy[0]))
        row = expected.setdefault(start, [None if month < start else 0 for month in months])
        for at, month in enumerate(months):
            if month >= start:
                row[at] += unearned(policy, month)
    assert list(rows.items()) == sorted(item for item in expected.items() if any(item[1]))


def audit_pictures(rows, totals):
    svg = ElementTree.parse("map.svg").getroot()
    texts = [text.text for text in svg.iter(SVG + "text")]
    assert [cents(text) for text in texts[texts.index("Reserve") + 1 :]] == totals

    with open("map.ppm", "rb") as ppm:
        magic, size, depth, pixels = ppm.read().split(b"\n", 3)
    width, height = map(int, size.split())
    assert (magic, depth, len(pixels)) == (b"P6", b"255", width * height * 3)
    assert svg.get("viewBox") == f"0 0 {width} {height}"

    # The cells are the last rectangles before the rule above the totals.
    amounts = [cell for row in rows.values() for cell in row if cell is not None]
    cells = list(svg.iter(SVG + "rect"))[-len(amounts) - 1 : -1]
    shades = []
    for amount, cell in zip(amounts, cells):
        color = bytes.fromhex(cell.get("fill")[1:])
        at = (int(cell.get("y")) * width + int(cell.get("x"))) * 3
        assert pixels[at : at + 3] == color
        shades.append((amount, color))
    shades.sort()
    assert shades[0][1] != shades[-1][1]
    for (_, lighter), (_, darker) in zip(shades, shades[1:]):
        assert all(dark <= light for dark, light in zip(darker, lighter))


random.seed(78)
for book, first, last in [
    (random_book(3000, 2023, 6), "2027-06", "2028-05"),
    (random_book(3000, 2023, 6), "2024-01", "2031-12"),
    ([(date(2026, 1, 31), 13, 2**63 - 1, "daily")], "2025-12", "2027-03"),
]:
    months, rows, totals = run(book, first, last, "map.svg")
    assert run(book, first, last, "map.ppm") == (months, rows, totals)
    audit_amounts(book, months, rows)
    audit_pictures(rows, totals)

# A large book, and then every month that the calendar has.
run(random_book(500_000, 2017, 10), "2017-01", "2026-12", "map.ppm")
run(random_book(3, 2026, 1), "0000-01", "9999-12", "map.svg")
