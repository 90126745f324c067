#!/usr/bin/env -S python3 -B
# Tests the built program when the system keeps it waiting.
import time

from shop import HEARTBEAT_TIMEOUT, Shop, run_tests


def test_a_slow_start_is_not_held_against_the_others():
    with Shop(stuck="saw") as shop:
        shop.wait_until_stuck()
        time.sleep(HEARTBEAT_TIMEOUT + 0.5)
        shop.unstick()
        shop.when("saw beating")
        shop.shut_down()
        assert "went quiet" not in shop.log()


run_tests(globals())
