#!/usr/bin/env python3
# Runs the built program on a year of weekly reads from 500 machines with 40 selections each, and
# checks every refill. The files are written here, with none of the program's code.
import datetime
import os
import random
import subprocess

MACHINES, WEEKS, SELECTIONS, CAPACITY = 500, 52, 40, 12
FILL_WEEK = WEEKS - 4


def crc_of_byte(value):
    for _ in range(8):
        value = (value >> 1) ^ 0xA001 if value & 1 else value >> 1
    return value


CRC_TABLE = [crc_of_byte(value) for value in range(256)]


def record(segments):
    body = "".join(f"{segment}\r\n" for segment in ["ST*001*0001", *segments]).encode()
    crc = 0
    for byte in body:
        crc = (crc >> 8) ^ CRC_TABLE[(crc ^ byte) & 0xFF]
    trailer = f"G85*{crc:04X}\r\nSE*{len(segments) + 3}*0001\r\nDXE*1*1\r\n"
    return b"DXS*ACME000001*VA*V1/6*1\r\n" + body + trailer.encode()


def day(week):
    return datetime.date(2026, 1, 5) + datetime.timedelta(weeks=week)


rng = random.Random(1)
files, expected = [], []
with open("slots.csv", "w") as slots, open("fills.csv", "w") as fills:
    print("machine,selection,capacity", file=slots)
    print("machine,date,time", file=fills)
    for machine in range(MACHINES):
        print(f"M{machine},{day(FILL_WEEK)},09:05", file=fills)
        lifetime, since_fill, reads = [0] * SELECTIONS, [0] * SELECTIONS, []
        for week in range(WEEKS):
            segments = [f"ID1*M{machine}", f"EA3*{week}*{day(week):%y%m%d}*0900"]
            for selection in range(SELECTIONS):
                sold = rng.randrange(7)
                lifetime[selection] += sold
                since_fill[selection] += sold if week > FILL_WEEK else 0
                segments += [f"PA1*S{selection}", f"PA2*{lifetime[selection]}**{sold}"]
            fewest_copies = 1 if week in (FILL_WEEK, WEEKS - 1) else 0
            reads += [record(segments)] * rng.randint(fewest_copies, 2)
        rng.shuffle(reads)
        files.append(f"M{machine}.dex")
        with open(files[-1], "wb") as file:
            file.write(b"".join(reads))
        for selection, sold in enumerate(since_fill):
            print(f"M{machine},S{selection},{CAPACITY}", file=slots)
            expected.append([f"S{selection}", str(CAPACITY), str(sold), str(min(sold, CAPACITY))])

command = [os.environ["PROGRAM"], "--capacities", "slots.csv", "--fills", "fills.csv", *files]
output = subprocess.run(command, check=True, stdout=subprocess.PIPE, text=True).stdout
rows = [line.split()[:4] for line in output.splitlines() if line[:1] == "S" and line[1].isdigit()]
assert rows == expected, "the refills differ from what the machines sold"
