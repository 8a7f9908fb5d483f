#!/usr/bin/env python3
"""Tests that with --insiders, years pass as the run goes on, and don't all end together.

The simulated clock can't show that, since it stands still while the program computes. This goes by
the processor time that the command had used when each table appeared, so that the scripts that run
beside it make no difference.
"""
import os
import random
import subprocess
import time


def year_of_trades(rng, year, products):
    """A quarter of the cells have two companies, each of which has to be checked by itself."""
    return "".join(
        f"C{company},{year},p{product},q{partner},{rng.randint(400, 999)}\n"
        for product in range(products)
        for partner in range(50)
        for company in rng.sample(range(2000), rng.randint(2, 5))
    )


def slow_year(rng, year):
    """Every cell has two companies and none is sensitive, so it's ranked first and takes long."""
    return "".join(
        f"C{company},{year},p{product},q{partner},500\n"
        for product in range(110)
        for partner in range(50)
        for company in rng.sample(range(2000), 2)
    )


def processor_time(pid):
    with open(f"/proc/{pid}/stat") as file:
        return sum(map(int, file.read().rpartition(")")[2].split()[11:13]))


def release(folder, years):
    """Returns the share of the whole run that had gone by when each year was saved."""
    with open("trades.csv", "w") as file:
        file.write("company,year,product,partner,value\n" + "".join(years))
    os.mkdir(folder)
    run = subprocess.Popen(
        [os.environ["PROGRAM"], "release", "trades.csv", "--each=year", "--table=product,partner"]
        + ["--insiders", f"--out={folder}"],
        stdout=subprocess.DEVNULL,
    )
    saved_at = {}
    while True:
        has_ended = os.waitid(os.P_PID, run.pid, os.WEXITED | os.WNOHANG | os.WNOWAIT)
        for name in os.listdir(folder):
            if name.endswith("+product+partner.csv"):
                saved_at.setdefault(name, processor_time(run.pid))
        if has_ended:
            break
        time.sleep(0.01)
    whole = processor_time(run.pid)
    assert run.wait() == 0 and len(saved_at) == len(years)
    return [saved_at[name] / whole for name in sorted(saved_at)]


def count_by(share, times):
    return sum(each <= share for each in times)


rng = random.Random(1)
times = release("twelve", [year_of_trades(rng, year, 50) for year in range(2013, 2025)])
assert count_by(2 / 3, times) >= 3, f"the years were saved at {times}"

# However many years there are, and whatever is ranked ahead of them, a quarter have passed after two
# thirds of the time that they take. Nor do they wait for a slow one.
for count, products, slow_count in [(40, 25, 0), (24, 25, 1)]:
    slow = [slow_year(rng, 1000 + year) for year in range(slow_count)]
    usual = [year_of_trades(rng, 2000 + year, products) for year in range(count)]
    times = release(f"{count}-{slow_count}", slow + usual)
    slow_times, usual_times = times[:slow_count], times[slow_count:]
    assert count_by(max(usual_times) * 2 / 3, usual_times) >= count / 4, f"they were saved at {times}"
    assert count_by(max(usual_times), slow_times) == 0, f"they waited for the first: {times}"
