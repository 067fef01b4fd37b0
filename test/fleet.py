#!/usr/bin/env python3
# Runs the built program on a year of weekly reads from 500 machines with 40 selections each, and
# checks every refill, and every load for a visit. The files are written here, with none of the
# program's code.
import datetime
import math
import os
import random
import subprocess
from fractions import Fraction

MACHINES, WEEKS, SELECTIONS, CAPACITY = 500, 52, 40, 12
PRODUCTS, DAYS_AHEAD = 7, 3
FILL_WEEK = WEEKS - 4


def crc_of_byte(value):
    for _ in range(8):
        value = (value >> 1) ^ 0xA001 if value & 1 else value >> 1
    return value


CRC_TABLE = [crc_of_byte(value) for value in range(256)]


def record(segments):
    body = "".join(f"{segment}\r\n" for segment in ["ST*001*0001", *segments]).encode()
    crc = 0
    for byte in body:
        crc = (crc >> 8) ^ CRC_TABLE[(crc ^ byte) & 0xFF]
    trailer = f"G85*{crc:04X}\r\nSE*{len(segments) + 3}*0001\r\nDXE*1*1\r\n"
    return b"DXS*ACME000001*VA*V1/6*1\r\n" + body + trailer.encode()


def day(week):
    return datetime.date(2026, 1, 5) + datetime.timedelta(weeks=week)


rng = random.Random(1)
files, expected, expected_loads, truck = [], [], [], {}
with open("slots.csv", "w") as slots, open("fills.csv", "w") as fills:
    print("machine,selection,capacity,product", file=slots)
    print("machine,date,time", file=fills)
    for machine in range(MACHINES):
        print(f"M{machine},{day(FILL_WEEK)},09:05", file=fills)
        lifetime, since_fill, reads = [0] * SELECTIONS, [0] * SELECTIONS, []
        lifetime_by_week = {}
        for week in range(WEEKS):
            segments = [f"ID1*M{machine}", f"EA3*{week}*{day(week):%y%m%d}*0900"]
            for selection in range(SELECTIONS):
                sold = rng.randrange(7)
                lifetime[selection] += sold
                since_fill[selection] += sold if week > FILL_WEEK else 0
                segments += [f"PA1*S{selection}", f"PA2*{lifetime[selection]}**{sold}"]
            fewest_copies = 1 if week in (FILL_WEEK, WEEKS - 1) else 0
            copies = rng.randint(fewest_copies, 2)
            reads += [record(segments)] * copies
            if copies > 0:
                lifetime_by_week[week] = lifetime[:]
        rng.shuffle(reads)
        files.append(f"M{machine}.dex")
        with open(files[-1], "wb") as file:
            file.write(b"".join(reads))
        base = max(week for week in lifetime_by_week if week <= WEEKS - 1 - 4)
        for selection, sold in enumerate(since_fill):
            product = f"P{(selection * 3 + machine) % PRODUCTS}"
            print(f"M{machine},S{selection},{CAPACITY},{product}", file=slots)
            expected.append(f"S{selection} {product} {CAPACITY} {sold} {min(sold, CAPACITY)}".split())
            rise = lifetime[selection] - lifetime_by_week[base][selection]
            daily = Fraction(rise, (WEEKS - 1 - base) * 7)
            load = min(sold + math.ceil(daily * DAYS_AHEAD), CAPACITY)
            expected_loads.append(expected[-1] + ["about", str(load)])
            truck[product] = truck.get(product, 0) + load


def run(*options):
    command = [os.environ["PROGRAM"], "--capacities", "slots.csv", "--fills", "fills.csv"]
    return subprocess.check_output([*command, *options, *files], text=True).splitlines()


def rows(lines, words):
    return [line.split()[:words] for line in lines if line[:1] == "S" and line[1].isdigit()]


def truck_rows(truck):
    return [
        *(f"{product}: about {load}" for product, load in truck.items()),
        f"Total for the truck: about {sum(truck.values())}",
    ]


assert rows(run(), 5) == expected, "the refills differ from what the machines sold"

visit = f"{day(WEEKS - 1) + datetime.timedelta(days=DAYS_AHEAD)}T09:00"
lines = run("--visit", visit)
assert rows(lines, 7) == expected_loads, "the loads differ from the forecast"
assert lines[lines.index(f"Truck for {visit}") + 1 :] == truck_rows(truck), "the truck differs"

# A route through every machine, and one through a few. Each names its stops twice.
lists = "\n".join(lines).split("\n\n")
for length in (MACHINES, 12):
    route = rng.sample(range(MACHINES), length)
    truck = {}
    for machine in route:
        for _, product, *_, load in expected_loads[machine * SELECTIONS :][:SELECTIONS]:
            truck[product] = truck.get(product, 0) + int(load)
    stops = [f"--machine=M{machine}" for machine in route + route[::-1]]
    *route_lists, route_truck = "\n".join(run("--visit", visit, *stops)).split("\n\n")
    assert route_lists == [lists[machine] for machine in route], "the route's lists differ"
    assert route_truck.splitlines()[1:] == truck_rows(truck), "the route's truck differs"
