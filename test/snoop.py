#!/usr/bin/env python3
"""Plays a reader who tries to work out the sensitive figures from the released files.

It shares no code or method with the program. Two tables that share their product totals form a
network, in which trade flows from partners through products to ports, so a maximum flow says how
far a hidden figure can move.

For tables that were released with --insiders, it also plays each company. And it checks that a reader
could make the tables of --largest-first from the usual ones, so that their order gives nothing away.

Usage: snoop.py [TRADES PRODUCTS PARTNERS]
"""
import csv
import math
import os
import subprocess
import sys
from collections import Counter, defaultdict, deque

PROGRAM = os.environ["PROGRAM"]


def edge_for(product, column, label):
    """Returns the network's edge for a cell. A cell that both tables show has just one."""
    if label == "Total":
        return ("end", "start") if product == "Total" else (f"to {product}", f"from {product}")
    if column == "partner":
        return ("start", label) if product == "Total" else (label, f"to {product}")
    return (label, "end") if product == "Total" else (f"from {product}", label)


def true_shares(trades):
    shares = defaultdict(Counter)
    for trade in trades:
        edges = {
            edge_for(product, column, label)
            for column in ("partner", "port")
            for product in (trade["product"], "Total")
            for label in (trade[column], "Total")
        }
        for edge in edges:
            shares[edge][trade["company"]] += int(trade["value"])
    return shares


def released_entries(folder, year):
    entries = {}
    for column in ("partner", "port"):
        with open(f"{folder}/{year}+product+{column}.csv") as file:
            header, *rows = csv.reader(file)
        for product, *row in rows:
            for label, entry in zip(header[1:], row, strict=True):
                edge = edge_for(product, column, label)
                assert entries.setdefault(edge, entry) == entry, f"the tables differ on {edge}"
    return entries


def movable(hidden, cell, source, sink, limit):
    """How much can flow from source to sink through the other hidden cells, up to `limit`.

    An empty cell is never hidden, so each of them has to keep 1.
    """
    room = defaultdict(Counter)
    for (tail, head), value in hidden.items():
        if (tail, head) != cell:
            room[tail][head], room[head][tail] = math.inf, value - 1
    moved = 0
    while moved < limit:
        came_from, waiting = {source: None}, deque([source])
        while waiting and sink not in came_from:
            node = waiting.popleft()
            for neighbor, left in room[node].items():
                if left > 0 and neighbor not in came_from:
                    came_from[neighbor] = node
                    waiting.append(neighbor)
        if sink not in came_from:
            break
        path, node = [], sink
        while node != source:
            path.append((came_from[node], node))
            node = came_from[node]
        step = min(limit - moved, *(room[tail][head] for tail, head in path))
        for tail, head in path:
            room[tail][head] -= step
            room[head][tail] += step
        moved += step
    return moved


def doubt_missing(hidden, with_trade, cell, margin):
    """Says which way, if any, a hidden cell can't move far enough."""
    tail, head = cell
    if movable(hidden, cell, head, tail, margin) < margin:
        return "higher"

    # It may fall short of the margin only if it would with every other figure hidden too.
    limit = min(margin, hidden[cell] - 1)
    fall = movable(hidden, cell, tail, head, limit)
    if fall < limit and fall != movable(with_trade, cell, tail, head, limit):
        return "lower"
    return None


def check_year(trades, entries, margin_percent):
    shares = true_shares(trades)
    assert shares.keys() <= entries.keys(), "a cell is missing"
    values = {edge: sum(shares[edge].values()) for edge in entries}
    for edge, entry in entries.items():
        assert entry in ("x", str(values[edge])), f"{edge} isn't exact"

    hidden = {edge: values[edge] for edge, entry in entries.items() if entry == "x"}
    with_trade = {edge: value for edge, value in values.items() if value > 0}
    assert hidden.keys() <= with_trade.keys(), "an empty cell is hidden"
    sensitive = [
        edge for edge, value in values.items()
        if value > 0 and max(shares[edge].values()) * 100 >= 70 * value
    ]
    for edge in sensitive:
        assert edge in hidden, f"{edge} is published"
        margin = -(-values[edge] * margin_percent // 100)
        way = doubt_missing(hidden, with_trade, edge, margin)
        assert not way, f"{edge} can't be much {way}"
    return len(sensitive)


def leaks(shares, hidden, margin_percent, company):
    """Yields each cell that's kept from the company, but that it can read or narrow down."""
    others = {edge: each.total() - each[company] for edge, each in shares.items()}
    with_trade = {edge: value for edge, value in others.items() if value > 0}
    unknown = {edge: value for edge, value in with_trade.items() if edge in hidden}
    for edge in with_trade:
        whole = shares[edge].total()
        rivals = [share for name, share in shares[edge].items() if name != company and share > 0]
        if max(rivals) * 100 >= 70 * whole or (len(rivals) == 1 and shares[edge][company] > 0):
            margin = -(-whole * margin_percent // 100)
            if edge not in hidden or doubt_missing(unknown, with_trade, edge, margin):
                yield edge


def check_insiders(trades, entries, usual_entries, margin_percent):
    shares = true_shares(trades)
    companies = sorted({trade["company"] for trade in trades})
    hidden = {edge for edge, entry in entries.items() if entry == "x"}
    for company in companies:
        leak = next(leaks(shares, hidden, margin_percent, company), None)
        assert not leak, f"{company} can narrow down {leak}"

    least = {edge for edge, entry in usual_entries.items() if entry == "x"}
    least |= {edge for edge, each in shares.items() if len(+each) == 2}
    assert least <= hidden, "a cell has to be hidden and isn't"
    assert least == hidden or any(
        any(leaks(shares, least, margin_percent, company)) for company in companies
    ), "tables that were already safe have changed"


def joining_trades(trades):
    """Returns trades to add so that no partners have some ports to themselves, as few trades may."""
    lots = []
    for trade in trades:
        pair = {trade["partner"], trade["port"]}
        apart = [lot for lot in lots if lot.isdisjoint(pair)]
        lots = apart + [pair.union(*(lot for lot in lots if lot not in apart))]
    port = trades[0]["port"]
    return [
        next(trade for trade in trades if trade["partner"] in lot) | {"port": port}
        for lot in lots if port not in lot
    ]


def release(trades, folder, margin_percent, *options):
    """Returns the command's exit code."""
    with open("trades.csv", "w") as file:
        writer = csv.DictWriter(file, trades[0].keys())
        writer.writeheader()
        writer.writerows(trades)
    return subprocess.call(
        [PROGRAM, "release", "trades.csv", "--each=year", "--table=product,partner"]
        + ["--table=product,port", f"--margin={margin_percent}", f"--out={folder}", *options]
    )


def least_total(line):
    *parts, total = line.split(",")[1:]
    return sum(1 if part == "x" else int(part) for part in parts) if total == "x" else int(total)


def check_largest_first(trades, usual, margin_percent, *options):
    """`usual` is the folder of a run with the same options."""
    folder = f"{usual}-largest"
    assert release(trades, folder, margin_percent, "--largest-first", *options) == 0
    assert sorted(os.listdir(folder)) == sorted(os.listdir(usual))
    for name in os.listdir(usual):
        with open(f"{usual}/{name}") as by_label, open(f"{folder}/{name}") as by_total:
            header, *rows, totals = by_label
            rows.sort(key=lambda line: -least_total(line.strip()))
            assert list(by_total) == [header, *rows, totals], f"{name} isn't in order"


def invent(seed, trade_count, products, partners, divisor):
    """Returns the trades, and those of each year."""
    text = subprocess.check_output(
        [PROGRAM, "invent", f"--seed={seed}", f"--trades={trade_count}"]
        + [f"--products={products}", f"--partners={partners}"],
        text=True,
    )
    trades = list(csv.DictReader(text.splitlines()))
    by_year = defaultdict(list)
    for trade in trades:
        trade["value"] = -(-int(trade["value"]) // divisor)
        by_year[trade["year"]].append(trade)
    return trades, by_year


def check_release(seed, trade_count, products, partners, margin_percent, divisor=1):
    trades, by_year = invent(seed, trade_count, products, partners, divisor)
    folder = f"out{seed}"
    joining = {year: joining_trades(by_year[year]) for year in by_year}
    unlinked = {year for year in by_year if not joining[year]}
    if len(unlinked) * 2 <= len(by_year):
        assert release(trades, folder, margin_percent) == 2, "common links weren't refused"
        assert not os.path.exists(folder)
    elif len(unlinked) < len(by_year):
        assert release(trades, f"partial{seed}", margin_percent) == 1, "a link wasn't withheld"
        assert {name[:4] for name in os.listdir(f"partial{seed}")} == unlinked

    for year in by_year:
        by_year[year] += joining[year]
        trades += joining[year]
    assert release(trades, folder, margin_percent) == 0

    checked = sum(
        check_year(by_year[year], released_entries(folder, year), margin_percent) for year in by_year
    )
    assert checked > 0, "nothing was sensitive"
    check_largest_first(trades, folder, margin_percent)


def check_release_against_insiders(seed, trade_count, products, partners, margin_percent, divisor):
    trades, by_year = invent(seed, trade_count, products, partners, divisor)
    usual, safer, reordered = f"usual{seed}", f"safer{seed}", f"reordered{seed}"
    assert release(trades, usual, margin_percent) == 0
    assert release(trades, safer, margin_percent, "--insiders") == 0
    assert release(trades[::-1], reordered, margin_percent, "--insiders", "--jobs=1") == 0
    check_largest_first(trades, safer, margin_percent, "--insiders")
    for year, own in by_year.items():
        entries = released_entries(safer, year)
        assert entries == released_entries(reordered, year), "the order or the jobs mattered"
        check_year(own, entries, margin_percent)
        check_insiders(own, entries, released_entries(usual, year), margin_percent)


if len(sys.argv) > 1:
    check_release(1, *sys.argv[1:], 15)
else:
    for seed in range(24):
        check_release(seed, (30, 300, 3000, 10000)[seed % 4], 10, 8, (15, 50, 100)[seed % 3])
    check_release(24, 100_000, 100, 50, 15)

    # With values as small as these, it matters that a hidden figure can't be 0.
    for seed in range(25, 37):
        divisor = (400, 99999)[seed // 2 % 2]
        check_release(seed, (60, 300)[seed % 2], 10, 8, (15, 50, 100)[seed % 3], divisor)

    for seed in range(1, 7):
        trade_count, divisor = ((3000, 1), (300, 1), (300, 400))[(seed - 1) // 2]
        check_release_against_insiders(seed, trade_count, 10, 8, (100, 15, 50)[seed % 3], divisor)
