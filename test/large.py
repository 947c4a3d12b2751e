#!/usr/bin/env python3
"""Runs the built program, $PROGRAM, on two large mailboxes, and checks what it prints.

The logs, messages and mailboxes are written here by Python, so they share no code with the program.
An argument sets the number of uploads from each device in the first.
"""
import base64
import itertools
import mailbox
import os
import subprocess
import sys
import time
import zlib
from decimal import ROUND_HALF_UP, Decimal
from email.message import EmailMessage

UPLOADS = int(sys.argv[1]) if len(sys.argv) > 1 else 200
DEVICES = ["fan", "pump"]
CHANNELS = ["temp", "volts"]
SAMPLES = 1000
RESENDS = 200_000
START = 1_798_761_600


def varint(number):
    out = bytearray()
    while number >= 128:
        out.append(number % 128 + 128)
        number //= 128
    return bytes(out) + bytes([number])


def name(text):
    return varint(len(text)) + text.encode()


def value(second, channel):
    return (second * 7919 + channel * 104_729) % 200_001 - 100_000


def encode(device, seconds):
    out = bytearray(b"SLOG\x01" + name(device) + varint(1000) + varint(seconds[0] * 1000))
    out += varint(len(CHANNELS)) + b"".join(map(name, CHANNELS)) + varint(len(seconds))
    for previous, second in zip([seconds[0], *seconds], seconds):
        out += varint((second - previous) * 1000)
        for channel in range(len(CHANNELS)):
            reading = value(second, channel)
            out += varint(2 * reading if reading >= 0 else -2 * reading - 1)
    return bytes(out) + zlib.crc32(out).to_bytes(4, "little")


def stamp(second):
    return time.strftime("%Y-%m-%dT%H:%M:%S.000Z", time.gmtime(second))


def plain_stamp(second):
    return time.strftime("%Y-%m-%d %H:%M:%S", time.gmtime(second))


# Of every ten uploads, one resends 100 samples, and one comes after a minute without power.
spans, seams, unique_spans, last = [], [], [], START
for upload in range(UPLOADS):
    first = last + {3: -99, 7: 60}.get(upload % 10, 1)
    if first <= last:
        seams.append(("overlap", first, last, "1m39s"))
    elif first > last + 1:
        seams.append(("gap", last, first, "1m0s"))
    spans.append(range(first, first + SAMPLES))
    unique_spans.append(range(max(first, last + 1), first + SAMPLES))
    last = spans[-1][-1]

box = mailbox.mbox("large.mbox")
for span in reversed(spans):
    for device in DEVICES:
        message = EmailMessage()
        message.set_content("From the monitor\n")
        message.add_attachment(encode(device, span), "application", "octet-stream", filename="log")
        box.add(message)
box.close()

with open("large.csv", "w") as out:
    run = subprocess.run(
        [os.environ["PROGRAM"], "large.mbox"], stdout=out, stderr=subprocess.PIPE, text=True
    )
assert run.returncode == 0, run.stderr[-1000:]

assert [line.split(", between ")[0] for line in run.stderr.splitlines()] == [
    f"{kind}: {device} [temp, volts] from {stamp(start)} to {stamp(end)} ({length})"
    for device in DEVICES
    for kind, start, end, length in seams
]

with open("plain.csv", "w") as out:
    command = [os.environ["PROGRAM"], "large.mbox", "--plain-times"]
    plain_run = subprocess.run(command, stdout=out, stderr=subprocess.PIPE, text=True)
assert (plain_run.returncode, plain_run.stderr) == (0, run.stderr), plain_run.stderr[-1000:]

for path, write_time in [("large.csv", stamp), ("plain.csv", plain_stamp)]:
    expected_rows = (
        f"{device},{channel},{write_time(second)},{value(second, index)}\n"
        for device in DEVICES
        for index, channel in enumerate(CHANNELS)
        for second in itertools.chain(*unique_spans)
    )
    with open(path) as rows:
        assert next(rows) == "device,channel,time,value\n"
        for row, expected in itertools.zip_longest(rows, expected_rows):
            assert row == expected, (row, expected)

# The window cuts into its first and last periods, and every period has a sample.
PERIOD = 420
window = range(START + 500, last - 500)
missing = {
    second // PERIOD
    for kind, start, end, _ in seams
    for second in range(start + 1, end)
    if kind == "gap" and second in window
}
expected_rows = ["time,pump [temp],pump [volts],incomplete"]
chosen = (second for second in itertools.chain(*unique_spans) if second in window)
for period, group in itertools.groupby(chosen, lambda second: second // PERIOD):
    seconds, cells = list(group), [stamp(period * PERIOD)]
    for channel in range(len(CHANNELS)):
        mean = Decimal(sum(value(second, channel) for second in seconds)) / len(seconds)
        cells.append(f"{mean.quantize(Decimal('0.001'), ROUND_HALF_UP).normalize() + 0:f}")
    cells.append("pump [temp] and pump [volts]" if period in missing else "")
    expected_rows.append(",".join(cells))

options = f"--device pump --from {stamp(window.start)} --to {stamp(window.stop)} --every {PERIOD}s"
run = subprocess.run(
    [os.environ["PROGRAM"], *options.split(), "large.mbox"], capture_output=True, text=True
)
assert run.returncode == 0, run.stderr[-1000:]
assert run.stdout.splitlines() == expected_rows

# This monitor loses power after each upload, and resends its very first sample in every one. So
# each log covers all the earlier outages, and trying every log for every silence would take minutes.
restarts = range(START + 10, START + 10 + 10 * RESENDS, 10)
with open("resends.mbox", "wb") as out:
    for second in restarts:
        out.write(b"From monitor@site Thu Jan  7 08:00:00 2027\nContent-Transfer-Encoding: base64\n\n")
        out.write(base64.encodebytes(encode("pump", [START, second])) + b"\n")

run = subprocess.run(
    [os.environ["PROGRAM"], "resends.mbox"], capture_output=True, text=True, timeout=60
)
assert run.returncode == 0, run.stderr[-1000:]
assert run.stderr.splitlines() == [
    f"overlap: pump [temp, volts] from {stamp(START)} to {stamp(START)} (0s), "
    f"between attachment 1 in message {number} and attachment 1 in message {number + 1}"
    for number in range(1, RESENDS)
] + [
    f"gap: pump [temp, volts] from {stamp(second - 10)} to {stamp(second)} (10s), "
    f"inside attachment 1 in message {number}"
    for number, second in enumerate(restarts, 1)
]

# Nor can the table try every gap for every row.
run = subprocess.run(
    [os.environ["PROGRAM"], "resends.mbox", "--channel", "temp", "--every", "1ms"],
    capture_output=True,
    text=True,
    timeout=60,
)
assert run.returncode == 0, run.stderr[-1000:]
assert run.stdout.splitlines()[1:] == [
    row
    for second in [START, *restarts]
    for row in [
        f"{stamp(second)},{value(second, 0)},",
        f"{stamp(second).replace('.000Z', '.001Z')},,pump [temp]",
    ]
][:-1]
