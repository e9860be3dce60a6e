#!/usr/bin/env python3
"""Audits what the built program prints and saves, from nothing but the policies that it's given."""
import calendar
import filecmp
import os
import random
import re
import subprocess
from collections import Counter, namedtuple
from datetime import date, timedelta
from itertools import product
from xml.etree import ElementTree

SVG = "{http://www.w3.org/2000/svg}"
COLUMNS = ["written", "term_months", "premium_cents", "method", "cancelled", "refund_cents"]
ZERO_SHADE = bytes.fromhex("eef5f9")
Policy = namedtuple("Policy", "written term premium method cancelled refund", defaults=[None, None])
Table = namedtuple("Table", "months rows totals")
Box = namedtuple("Box", "x y width height color")
Label = namedtuple("Label", "x y text anchor dot is_turned color")

# How the characters of amounts and months have to look in a PPM.
FIGURES = "0123456789,.-"
FIGURE_ROWS = [
    ".###. ..#.. .###. .###. ...#. ##### ..##. ##### .###. .###. ..... ..... .....",
    "#...# .##.. #...# #...# ..##. #.... .#... ....# #...# #...# ..... ..... .....",
    "#...# ..#.. ....# ....# .#.#. ####. #.... ...#. #...# #...# ..... ..... .....",
    "#...# ..#.. ...#. ..##. #..#. ....# ####. ..#.. .###. .#### ..... ..... .###.",
    "#...# ..#.. ..#.. ....# ##### ....# #...# .#... #...# ....# ..... ..... .....",
    "#...# ..#.. .#... #...# ...#. #...# #...# .#... #...# ...#. .##.. .##.. .....",
    ".###. .###. ##### .###. ...#. .###. .###. .#... .###. .##.. .##.. .##.. .....",
    "..... ..... ..... ..... ..... ..... ..... ..... ..... ..... ..#.. ..... .....",
    "..... ..... ..... ..... ..... ..... ..... ..... ..... ..... .#... ..... .....",
]


def month_number(text):
    return int(text[:4]) * 12 + int(text[5:7]) - 1


def day_in(month, day):
    year, index = divmod(month, 12)
    return date(year, index + 1, min(day, calendar.monthrange(year, index + 1)[1]))


def expiry(policy):
    return day_in(month_number(str(policy.written)) + policy.term, policy.written.day)


def unearned(policy, month):
    written, term, premium, method, cancelled, _ = policy
    start = month_number(str(written))
    if cancelled and cancelled <= day_in(month, 31):
        return 0
    if method == "daily":
        whole = (expiry(policy) - written).days
        earned = (day_in(month, 31) - written).days + 1
    elif method == "24ths":
        whole, earned = 2 * term, 2 * (month - start) + 1
    else:
        weights = range(term, 0, -1)
        whole, earned = sum(weights), sum(weights[: month - start + 1])
    return (2 * premium * max(whole - earned, 0) + whole) // (2 * whole)


def returned(policy):
    """Returns what a cancelled policy pays back: its refund, or else its method's share."""
    written, term, premium, method, cancelled, refund = policy
    age = month_number(str(cancelled)) - month_number(str(written))
    if refund is not None:
        return refund
    if cancelled == written:
        return premium
    if method == "daily":
        whole, earned = (expiry(policy) - written).days, (cancelled - written).days
    elif method == "24ths":
        whole, earned = term, age
    else:
        weights = range(term, 0, -1)
        whole, earned = sum(weights), sum(weights[: age + 1])
    return (2 * premium * (whole - earned) + whole) // (2 * whole)


def to_date(policy, month):
    """Returns the premium written, earned and returned by the month's end, and the rest."""
    if month < month_number(str(policy.written)):
        return 0, 0, 0, 0
    if policy.cancelled and month >= month_number(str(policy.cancelled)):
        return policy.premium, policy.premium - returned(policy), returned(policy), 0
    held = unearned(policy, month)
    return policy.premium, policy.premium - held, 0, held


def random_book(count, first_year, years):
    return [
        Policy(
            day_in(first_year * 12 + random.randrange(12 * years), random.randint(1, 31)),
            random.choice([1, 3, 6, 12, 12, 36]),
            random.randrange(10_000_000),
            random.choice(["daily", "24ths", "rule of 78"]),
        )
        for _ in range(count)
    ]


def with_cancellations(book):
    """Cancels half of the policies, many of them on the first or last day that's allowed."""

    def cancel(policy):
        days = (expiry(policy) - policy.written).days
        after = random.choice([0, 1, days - 1, days] + [random.randint(0, days)] * 4)
        return policy._replace(cancelled=policy.written + timedelta(after))

    return [cancel(policy) if random.random() < 0.5 else policy for policy in book]


def with_refunds(book):
    """Gives most policies a refund, below or above what they hadn't earned, up to the premium."""

    def pay(policy):
        if not policy.cancelled:
            return policy._replace(refund=0)
        _, earned, _, _ = to_date(policy, month_number(str(policy.cancelled)) - 1)
        held = policy.premium - earned
        choices = [0, returned(policy) * 9 // 10, random.randint(0, held), held]
        choices += [random.randint(held, policy.premium), policy.premium]
        return policy._replace(refund=random.choice(choices))

    return [pay(policy) if random.random() < 0.8 else policy for policy in book]


def money(amount):
    return f"{'-' if amount < 0 else ''}{abs(amount) // 100:,}.{abs(amount) % 100:02}"


def cents(text):
    if text == "-":
        return None
    amount = int(text.replace(",", "").replace(".", ""))
    assert text == money(amount)
    return amount


def write_book(policies):
    """Writes book.csv, with only as many of the optional columns as these policies need."""
    has_refunds = any(policy.refund is not None for policy in policies)
    has_cancellations = any(policy.cancelled for policy in policies)
    width = 6 if has_refunds else 5 if has_cancellations else 4
    with open("book.csv", "w") as book:
        for values in [COLUMNS, *policies]:
            book.write(",".join("" if it is None else str(it) for it in values[:width]) + "\n")


def run(policies, first, last, out, *flags, stdout=subprocess.PIPE, stderr=subprocess.PIPE):
    """Runs the program on these policies, and returns how it ended."""
    write_book(policies)
    arguments = ["book.csv", "--from", first, "--to", last, "--out", out, *flags]
    command = [os.environ["PROGRAM"], *arguments]
    return subprocess.run(command, stdout=stdout, stderr=stderr, text=True)


def summary_of(policies):
    cancelled = sum(policy.cancelled is not None for policy in policies)
    premium = money(sum(policy.premium for policy in policies))
    dates = [policy.written for policy in policies]
    span = f", written: {min(dates)} to {max(dates)}" if dates else ""
    return f"policies: {len(policies)}, cancelled: {cancelled}, premium: {premium}{span}\n"


def output_of(policies, first, last, out, *flags):
    """Returns what a run prints, having checked that it succeeds and sums up the whole book."""
    ended = run(policies, first, last, out, *flags)
    assert (ended.returncode, ended.stderr) == (0, summary_of(policies))
    return ended.stdout


def read_table(printed):
    header, *body, footer = [line.split() for line in printed.splitlines()[2:]]
    rows = {month_number(line[0]): [cents(text) for text in line[1:]] for line in body}
    assert len(rows) == len(body)
    months = [month_number(text) for text in header[1:]]
    return Table(months, rows, [cents(text) for text in footer[1:]])


def table_of(policies, first, last, out):
    """Returns a run's reserve table, having checked its months and that each column adds up."""
    months, rows, totals = table = read_table(output_of(policies, first, last, out))
    assert months == list(range(month_number(first), month_number(last) + 1))
    assert totals == [sum(row[at] or 0 for row in rows.values()) for at in range(len(months))]
    return table


def audit_amounts(policies, months, rows):
    expected = {}
    for policy in policies:
        start = month_number(str(policy.written))
        row = expected.setdefault(start, [None if month < start else 0 for month in months])
        for at, month in enumerate(months):
            if month >= start:
                row[at] += unearned(policy, month)
    assert list(rows.items()) == sorted(item for item in expected.items() if any(item[1]))


def audit_roll_forward(policies, first, last):
    """Works each column out from the amounts to date at its two ends."""
    plain = output_of(policies, first, last, "plain.svg")
    printed = output_of(policies, first, last, "rolled.svg", "--roll-forward")
    assert filecmp.cmp("plain.svg", "rolled.svg", shallow=False)
    before, table = printed.split("\nRoll-forward of the reserve\n\n")
    assert before == plain

    header, *body = [line.split() for line in table.splitlines()]
    assert header == ["Month", *plain.splitlines()[2].split()[1:], "Total"]
    assert [line[0] for line in body] == ["Opening", "Written", "Earned", "Returned", "Closing"]
    assert body[-1][1:-1] == plain.splitlines()[-1].split()[1:]

    ends = [
        [sum(line) for line in zip((0, 0, 0, 0), *(to_date(policy, month) for policy in policies))]
        for month in range(month_number(first) - 1, month_number(last) + 1)
    ]
    expected = [
        (start[3], end[0] - start[0], end[1] - start[1], end[2] - start[2], end[3])
        for start, end in [*zip(ends, ends[1:]), (ends[0], ends[-1])]
    ]
    assert list(zip(*(map(cents, line[1:]) for line in body))) == expected


def read_svg(path):
    """Returns the picture's size, its rectangles in the order they're painted, and its labels."""
    svg = ElementTree.parse(path).getroot()
    left, top, width, height = map(int, svg.get("viewBox").split())
    assert (left, top) == (0, 0)
    boxes = [
        Box(*(int(rect.get(name)) for name in ("x", "y", "width", "height")), fill_of(rect))
        for rect in svg.findall(f"{SVG}g/{SVG}rect")
    ]

    labels = []
    for element in svg:
        text = element if element.tag == SVG + "text" else element.find(SVG + "text")
        if text is not None:
            dot = int(text.get("font-size")) // 9
            x, y = int(text.get("x")), int(text.get("y")) - 3 * dot
            is_turned = text is not element
            assert not is_turned or element.get("transform") == f"rotate(-90 {x} {y})"
            anchor = text.get("text-anchor")
            labels.append(Label(x, y, text.text, anchor, dot, is_turned, fill_of(text)))
    return (width, height), boxes, labels


def fill_of(element):
    return bytes.fromhex(element.get("fill")[1:])


def is_no_lighter(color, other):
    return all(mine <= theirs for mine, theirs in zip(color, other))


def luminance(color):
    levels = [channel / 255 for channel in color]
    r, g, b = [it / 12.92 if it <= 0.04045 else ((it + 0.055) / 1.055) ** 2.4 for it in levels]
    return 0.2126 * r + 0.7152 * g + 0.0722 * b


def audit_legend(boxes, labels, largest):
    """Returns the bar's colors from left to right, having checked their order and its ticks."""
    bar = [boxes[0]]
    for box in boxes[1:]:
        if box[:4] == (bar[-1].x + bar[0].width, *bar[0][1:4]):
            bar.append(box)
    colors = [box.color for box in bar]
    assert len(bar) > 100 and all(map(is_no_lighter, colors[1:], colors))
    assert largest == 0 or colors[0] != colors[-1]

    left, right = bar[0].x, bar[-1].x + bar[-1].width
    under = min(label.y for label in labels if label.y > bar[0].y + bar[0].height)
    ticks = [(label.x, cents(label.text)) for label in labels if label.y == under]
    assert ticks == [(left, 0), ((left + right) // 2, largest // 2), (right, largest)]
    return colors


def audit_heatmap(boxes, labels, months, rows, totals):
    """Reads it as an auditor would: each cell by its headings, and its shade by the legend."""
    largest = max((cell or 0 for row in rows.values() for cell in row), default=0)
    legend = audit_legend(boxes, labels, largest)
    steps = len(legend) - 1
    legend_amounts = [(2 * largest * at + steps) // (2 * steps) for at in range(len(legend))]

    margin = next(label.x for label in labels if label.text == "Written")
    footer = next(label.y for label in labels if label.text == "Reserve")
    headings = [label for label in labels if re.fullmatch(r"\d{4}-\d\d", label.text)]
    across = sorted((label.x, month_number(label.text)) for label in headings if label.x > margin)
    down = sorted((label.y, month_number(label.text)) for label in headings if label.x == margin)
    assert [month for _, month in across] == months and [month for _, month in down] == list(rows)

    grid_top = max(label.y for label in headings if label.x > margin)
    figures = [label for label in labels if label.y > grid_top and label.x > margin]
    expected = [(x, "total", total) for (x, _), total in zip(across, totals)]
    shades = []
    for y, written in down:
        in_row = [box for box in boxes if box.y <= y < box.y + box.height]
        for (x, _), amount in zip(across, rows[written]):
            colors = [box.color for box in in_row if box.x <= x < box.x + box.width]
            if amount is None:
                assert colors == []
                continue
            [color] = colors
            shades.append((amount, color))
            if len(months) <= 18:
                expected.append((x, y, amount))

    rule_top = boxes[-1].y
    assert all(y < rule_top < footer for y, _ in down)
    found = [(it.x, "total" if it.y > rule_top else it.y, cents(it.text)) for it in figures]
    assert Counter(found) == Counter(expected)

    # The cells and the legend are on one scale, where equal amounts have the same shade.
    shades = sorted(shades + list(zip(legend_amounts, legend)))
    for (smaller, lighter), (larger, darker) in zip(shades, shades[1:]):
        assert is_no_lighter(darker, lighter) and (smaller < larger or lighter == darker)

    # Zero has its own shade, and any other amount is darker by a WCAG contrast ratio of 1.2.
    for amount, color in shades:
        contrast = (luminance(ZERO_SHADE) + 0.05) / (luminance(color) + 0.05)
        assert contrast >= 1.2 if amount else color == ZERO_SHADE


def audit_ppm(path, size, boxes, labels):
    """Paints the SVG again, and expects the same pixels. Of a caption, it only checks the ink."""
    width, height = size
    with open(path, "rb") as ppm:
        magic, stated_size, depth, pixels = ppm.read().split(b"\n", 3)
    assert (magic, stated_size, depth) == (b"P6", b"%d %d" % size, b"255")
    expected = bytearray(b"\xff" * (width * height * 3))

    def paint(box):
        assert 0 <= box.x <= width - box.width and 0 <= box.y <= height - box.height
        for y in range(box.y, box.y + box.height):
            at = (y * width + box.x) * 3
            expected[at : at + box.width * 3] = box.color * box.width

    for box in boxes:
        paint(box)
    for label in labels:
        dot = label.dot
        length = len(label.text) * 6 * dot
        start = {"start": 0, "middle": -length // 2, "end": -length}[label.anchor]
        is_figure = all(character in FIGURES for character in label.text)
        for index, character in enumerate(label.text):
            inked = 0
            for row, column in product(range(9), range(5)):
                along, down = start + (6 * index + column) * dot, row * dot - 7 * dot // 2
                x, y = (down, -along - dot) if label.is_turned else (along, down)
                at = ((label.y + y) * width + label.x + x) * 3
                if is_figure:
                    has_ink = FIGURE_ROWS[row].split()[FIGURES.index(character)][column] == "#"
                else:
                    has_ink = pixels[at : at + 3] == label.color
                if has_ink:
                    paint(Box(label.x + x, label.y + y, dot, dot, label.color))
                    inked += 1
            assert (inked == 0) == (character == " ")
    assert pixels == expected


def audit_tables(policies, first, last, svg, ppm):
    """Checks both printed tables, and returns the reserve table that both pictures should show."""
    table = table_of(policies, first, last, svg)
    assert table_of(policies, first, last, ppm) == table
    audit_amounts(policies, table.months, table.rows)
    audit_roll_forward(policies, first, last)
    return table


def audit_tables_and_pictures(policies, first, last):
    table = audit_tables(policies, first, last, "map.svg", "map.ppm")
    size, boxes, labels = read_svg("map.svg")
    audit_heatmap(boxes, labels, *table)
    audit_ppm("map.ppm", size, boxes, labels)


def check_ordinary_books():
    audit_tables_and_pictures(random_book(3000, 2023, 6), "2027-06", "2028-05")
    audit_tables_and_pictures(random_book(3000, 2023, 6), "2024-01", "2031-12")


def check_repeated_lines():
    """The ranges have the most columns that show amounts, and then one more."""
    for last in ["2027-06", "2027-07"]:
        audit_tables_and_pictures(sorted(random_book(40, 2026, 1) * 3), "2026-01", last)


def check_extreme_amounts():
    largest = [Policy(date(2026, 1, 31), 13, 2**63 - 1, "daily")]
    audit_tables_and_pictures(largest, "2025-12", "2027-03")

    millions = Policy(date(2026, 1, 1), 12, 10**9, "daily")
    a_few_cents = Policy(date(2026, 2, 1), 12, 9, "daily")
    audit_tables_and_pictures([millions, a_few_cents], "2026-01", "2027-12")

    # Fewer cents than the legend has slices, and then nothing at all.
    three_cents = [Policy(date(2028, 2, 29), 12, 3, "rule of 78")]
    audit_tables_and_pictures(three_cents, "2028-01", "2029-02")
    audit_tables_and_pictures([], "2026-01", "2026-01")


def check_cancellations():
    audit_tables_and_pictures(with_cancellations(random_book(3000, 2023, 6)), "2027-06", "2028-05")
    audit_tables_and_pictures(with_cancellations(random_book(40, 2026, 1)), "2025-12", "2030-01")


def check_refunds():
    book = with_refunds(with_cancellations(random_book(3000, 2023, 6)))
    audit_tables_and_pictures(book, "2027-06", "2028-05")
    book = with_refunds(with_cancellations(random_book(40, 2026, 1)))
    audit_tables_and_pictures(book, "2025-12", "2030-01")


def check_longest_ranges():
    """Tries 600 months in both formats, and at each end of the calendar."""
    for book, first, last in [
        (random_book(30, 1, 49), "0000-01", "0049-12"),
        (random_book(30, 2026, 50), "2026-07", "2076-06"),
        (random_book(30, 9950, 46), "9950-01", "9999-12"),
        (with_cancellations(random_book(30, 9950, 46)), "9950-01", "9999-12"),
    ]:
        audit_tables(book, first, last, "map.svg", "map.ppm")


def check_large_book():
    """Works only the last reserve out again, since all of them would take minutes."""
    book = random_book(500_000, 2017, 10)
    months, _, totals = table_of(book, "2017-01", "2026-12", "map.ppm")
    assert totals[-1] == sum(unearned(policy, months[-1]) for policy in book)


def check_large_book_with_refunds():
    """Refunds change its roll-forward, but neither its reserve table nor its picture."""
    cancelled = with_cancellations(random_book(100_000, 2024, 3))
    refunded = with_refunds(cancelled)
    table = table_of(cancelled, "2026-01", "2026-03", "cancelled.svg")
    assert table_of(refunded, "2026-01", "2026-03", "refunded.svg") == table
    assert filecmp.cmp("cancelled.svg", "refunded.svg", shallow=False)
    audit_roll_forward(cancelled, "2026-01", "2026-03")
    audit_roll_forward(refunded, "2026-01", "2026-03")


def check_lost_output():
    """A run doesn't succeed without its summary, and has none if its table is lost."""
    book = with_refunds(with_cancellations(random_book(100_000, 2024, 3)))
    unread, closed_pipe = os.pipe()
    os.close(unread)
    assert run(book, "2026-01", "2026-01", "map.svg", stderr=closed_pipe).returncode == 1
    ended = run(book, "2026-01", "2026-01", "map.svg", stdout=closed_pipe)
    assert ended.returncode == 1 and "policies: " not in ended.stderr
    os.close(closed_pipe)


# Each check starts from the same seed, so it draws the same books whatever runs before it.
for check in [
    check_ordinary_books,
    check_repeated_lines,
    check_extreme_amounts,
    check_cancellations,
    check_refunds,
    check_longest_ranges,
    check_large_book,
    check_large_book_with_refunds,
    check_lost_output,
]:
    random.seed(78)
    check()
