#!/usr/bin/env -S python3 -B
# Tests the built program when the system keeps it waiting.
import os
import signal
import time

from shop import DEPENDS_ON, HEARTBEAT_TIMEOUT, PROMPTLY
from shop import Shop, check_still_watching, run_tests, stalled, wait_for

STOPPING_TIME = 0.2  # A stand-in takes this long to exit once it has been told to.


def test_a_slow_start_is_not_held_against_the_others():
    with Shop(stuck="saw") as shop:
        shop.wait_until_stuck()
        time.sleep(HEARTBEAT_TIMEOUT + 0.5)
        shop.unstick()
        shop.when("saw beating")
        shop.shut_down()
        assert "went quiet" not in shop.log()


def test_a_failure_is_acted_on_during_any_slow_start():
    for stuck in ["dust", "saw", "feeder"]:
        for failure, time_to_notice in [(signal.SIGUSR2, 0), (signal.SIGUSR1, HEARTBEAT_TIMEOUT)]:
            with Shop(stuck=stuck) as shop:
                shop.wait_until_stuck()
                wait_for(lambda: "coolant: sending heartbeats" in shop.log())
                failed = shop.signal("coolant", failure)
                wait_for(lambda: "coolant: exited" in shop.log())
                assert time.monotonic() - failed < time_to_notice + PROMPTLY + 2 * STOPPING_TIME
                if stuck == "saw":
                    wait_for(lambda: "saw: ended by signal 15" in shop.log())
                    assert not shop.times("saw started")
                if stuck == "feeder":
                    assert shop.when("saw told") - failed < time_to_notice + PROMPTLY


def test_a_shutdown_does_not_wait_for_any_slow_start():
    for stuck in DEPENDS_ON:
        with Shop(stuck=stuck) as shop:
            shop.wait_until_stuck()
            asked = time.monotonic()
            shop.shut_down()
            assert time.monotonic() - asked < PROMPTLY + 2 * STOPPING_TIME


def test_log_to_a_stuck_disk():
    with Shop() as shop:
        wait_for(lambda: "saw: sending heartbeats" in shop.log())
        with stalled(shop, "log"):
            check_still_watching(shop)
            assert "exited" not in shop.log()
        shop.shut_down()
        assert "coolant: exited with code 3" in shop.log()


def test_no_duty_waits_for_any_file():
    with Shop(saw="stubborn") as shop:
        wait_for(lambda: "saw: sending heartbeats" in shop.log())
        with stalled(shop, ".", *os.listdir(shop.folder)):
            hung = shop.signal("dust", signal.SIGUSR1)
            assert shop.when("saw told") - hung < HEARTBEAT_TIMEOUT + PROMPTLY
            shop.when("saw beating", 2)
            shop.supervisor.terminate()
            wait_for(lambda: not shop.survivors())
        shop.shut_down()


run_tests(globals())
