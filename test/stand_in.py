# A stand-in for a control program: stand_in.py NAME [TRAIT...]
# It records what it does in the file `events`. SIGUSR1 makes it hang, and SIGUSR2 makes it exit.
import os
import signal
import sys
import time

name, *traits = sys.argv[1:]


def record(event):
    with open("events", "a") as events:
        events.write(f"{name} {event} {os.getpid()} {time.monotonic()}\n")


def hang(*_):
    while True:
        time.sleep(60)


def stop(*_):
    record("told")
    if "stubborn" not in traits:
        time.sleep(0.2)
        record("stopped")
        os._exit(0)


signal.alarm(120)  # Even a broken supervisor can't leave it running for long.
signal.signal(signal.SIGUSR1, hang)
signal.signal(signal.SIGUSR2, lambda *_: os._exit(3))
signal.signal(signal.SIGTERM, stop)
record("started")

if "crashes" in traits:
    sys.exit(3)

# The helper leaves the process group, ignores SIGTERM and holds the heartbeat pipe open.
if "has_helper" in traits and os.fork() == 0:
    os.setsid()
    if "has_nested_helper" in traits and os.fork() == 0:
        os.setsid()
    signal.alarm(120)
    signal.signal(signal.SIGTERM, signal.SIG_IGN)
    record("helped")
    hang()

if "slow" in traits:
    time.sleep(1)

record("beating")
while True:
    if "floods" in traits:
        os.write(1, b"x" * 100_000 + b"\n" + b"heartbeat\n" * 10_000)
    else:
        os.write(1, b"heartbeat\n")
        time.sleep(0.1)
