#!/usr/bin/env -S python3 -B
# Tests long grace periods in real time, which takes a minute. After `stet build`, run it in an
# empty folder, with the built program's whole path in PROGRAM.
import contextlib
import sys
import time
from pathlib import Path

sys.path.insert(0, str(Path(__file__).resolve().parents[1] / "test"))
from shop import PROMPTLY, Shop, run_tests, wait_for

SCRIPTS = ['exec "$@"', '"$@"; exit', 'trap : TERM; "$@"; exit']


def test_any_accepted_grace_period_is_given_whole():
    with contextlib.ExitStack() as stack:
        stopping = []
        for period in [1, 30, 60, 62, 90]:
            for script in SCRIPTS:
                shop = stack.enter_context(Shop(grace_period=period, script=script, saw="stubborn"))
                wait_for(lambda: shop.times("saw beating") or shop.supervisor.poll() is not None)
                if period > 60 and shop.supervisor.poll() == 2:
                    assert not shop.events()
                    continue
                stopping.append((shop, period, time.monotonic()))
                shop.supervisor.terminate()

        # The pump is told to stop as soon as the saw has gone.
        for shop, period, asked in stopping:
            assert shop.supervisor.wait(period + 20) == 0 and not shop.survivors()
            given = shop.when("coolant told") - asked
            assert period <= given < period + PROMPTLY, f"{given:.1f} s of {period}"


run_tests(globals())
