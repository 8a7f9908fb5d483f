#!/usr/bin/env python3
"""Tests that the command's own solver takes little longer to answer a question than to read it.

There's a question for each sensitive cell, and each has every hidden cell in it. So a solver whose
time grows much faster than the question makes a sparse table take minutes. This goes by processor
time, and compares the solver with itself, so it doesn't depend on the machine or its load.
"""
import json
import os
import random
import resource
import subprocess

PROGRAM = os.environ["PROGRAM"]


def first_question(rng, label_counts, trade_count, folder):
    """Draws trades for a chain of tables, and returns the first question that's asked about them."""
    columns = "abcd"[: len(label_counts)]
    with open("trades.csv", "w") as file:
        print("company,value", *columns, sep=",", file=file)
        for _ in range(trade_count):
            labels = [min(rng.randrange(count), rng.randrange(count)) for count in label_counts]
            print(rng.randrange(50), rng.randint(10, 999), *labels, sep=",", file=file)
    tables = [f"--table={rows},{across}" for rows, across in zip(columns, columns[1:])]
    subprocess.run(
        [PROGRAM, "release", "trades.csv", *tables, f"--out={folder}", "--solver=./keep", "-j1"],
        stdout=subprocess.DEVNULL,
    )
    os.rename("question", f"{folder}/question")
    with open(f"{folder}/question") as file:
        return json.load(file)


def time_to_solve(question, exit_code):
    def once():
        before = sum(resource.getrusage(resource.RUSAGE_CHILDREN)[:2])
        run = subprocess.run([PROGRAM, "solve"], input=json.dumps(question).encode(), capture_output=True)
        assert run.returncode == exit_code, run.stderr
        return sum(resource.getrusage(resource.RUSAGE_CHILDREN)[:2]) - before

    return min(once() for _ in range(5))


with open("keep", "w") as file:
    file.write("#!/bin/sh\ncat > question\nexit 1\n")
os.chmod("keep", 0o755)

rng = random.Random(1)
for number, shape in enumerate([(500, 100), (100, 500), (250, 250), (300, 100, 200), (200,) * 4]):
    question = first_question(rng, shape, 10_000, f"out{number}")

    # A target that doesn't exist is only refused once the whole question has been read.
    reading = time_to_solve(question | {"target": question["unknowns"]}, 2)
    solving = time_to_solve(question | {"target": rng.randrange(question["unknowns"])}, 0)
    assert solving < 20 * reading, f"{shape}: solving took {solving / reading:.0f} times as long"
