#!/usr/bin/env -S python3 -B
# Tests what each signal does to the built program.
import contextlib
import signal
import time

from shop import Shop, check_still_watching, run_tests

SHUT_DOWN = [1, 2, 3, 10, 12, 14, 15, 24, 26, 27, 29, 30, *range(34, 65)]
HARMLESS = [13, 17, 18, 20, 21, 22, 23, 25, 28]
AT_ONCE = 4  # This many shops run side by side, to save time.


def test_each_request_to_shut_down_lets_the_saw_stop_first():
    for first in range(0, len(SHUT_DOWN), AT_ONCE):
        with contextlib.ExitStack() as stack:
            shops = {number: stack.enter_context(Shop()) for number in SHUT_DOWN[first:][:AT_ONCE]}
            for number, shop in shops.items():
                shop.when("saw beating")
                shop.supervisor.send_signal(number)
            for number, shop in shops.items():
                assert shop.supervisor.wait(20) == 0, shop.supervisor.returncode
                assert f" shutting down, on signal {number}\n" in shop.log()
                assert shop.when("saw stopped") < min(shop.when("coolant told"), shop.when("dust told"))
                assert not shop.survivors()


def test_signals_up_to_the_last_moment_leave_the_exit_code_alone():
    for number in [signal.SIGTERM, signal.SIGUSR1, signal.SIGXCPU, signal.SIGPWR, signal.SIGRTMAX]:
        with Shop() as shop:
            shop.when("saw beating")
            deadline = time.monotonic() + 20
            while shop.supervisor.poll() is None and time.monotonic() < deadline:
                shop.supervisor.send_signal(number)
            assert shop.supervisor.returncode == 0, shop.supervisor.returncode
            assert shop.log().count("shutting down, on signal") == 1


def test_harmless_signals_stay_harmless():
    with Shop() as shop:
        shop.when("saw beating")
        for number in HARMLESS:
            shop.supervisor.send_signal(number)
        check_still_watching(shop)
        assert "shutting down" not in shop.log()
        shop.shut_down()


run_tests(globals())
