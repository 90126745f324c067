#!/usr/bin/env -S python3 -B
# Tests --status, --hold, --release and --restart on the built program, with real processes.
import contextlib
import os
import signal
import socket
import threading
import time
from concurrent.futures import ThreadPoolExecutor

from shop import GRACE_PERIOD, HEARTBEAT_TIMEOUT, PROMPTLY
from shop import Shop, check_still_watching, run_tests, stalled


def test_a_blade_change_across_a_restart():
    with Shop(saw="stubborn has_helper") as shop:
        shop.when("saw helped")
        asked = time.monotonic()
        assert shop.ask("--hold", "coolant") == (0, "coolant: held\n", "")
        assert {row[0] for row in shop.survivors()} == {"dust"}
        assert shop.when("saw told") - asked < PROMPTLY
        assert shop.when("coolant told") - asked >= GRACE_PERIOD

        shop.supervisor.kill()
        shop.start_again()
        shop.wait_for_status("coolant: down, held\ndust: running\nsaw: down, waiting for coolant\n")
        assert shop.ask("--release", "coolant") == (0, "coolant: released\n", "")
        assert shop.when("coolant beating", 2) < shop.when("saw started", 2)
        shop.shut_down()


def test_a_new_pump_program():
    with Shop(saw="stubborn has_helper") as shop:
        shop.when("saw helped")
        (shop.folder / "coolant").write_text('#!/bin/sh\nexec "$@" slow\n')
        asked = time.monotonic()
        assert shop.ask("--restart", "coolant") == (0, "coolant: restarted\n", "")
        answered = time.monotonic()
        assert shop.when("coolant started", 2) + 1 <= shop.when("coolant beating", 2) < answered
        assert shop.when("saw told") - asked < PROMPTLY
        assert shop.when("coolant told") - asked >= GRACE_PERIOD
        assert shop.when("coolant beating", 2) < shop.when("saw started", 2)
        assert not shop.times("dust told")

        (shop.folder / "coolant").unlink()
        code, printed, reason = shop.ask("--restart", "coolant")
        assert (code, printed) == (2, "") and "coolant" in reason
        shop.wait_for_status("coolant: given up\ndust: running\nsaw: down, waiting for coolant\n")
        shop.shut_down(exit_code=1)


def test_a_restart_waits_for_no_save():
    with Shop() as shop, ThreadPoolExecutor() as pool:
        shop.when("saw beating")
        # The first save starts a thread, which has to be there to be stalled.
        assert shop.ask("--hold", "saw")[0] == shop.ask("--release", "saw")[0] == 0
        shop.when("saw beating", 2)
        with stalled(shop, ".", "holds.new", "holds.json"):
            hold = pool.submit(shop.ask, "--hold", "saw")
            shop.when("saw stopped", 2)
            assert shop.ask("--restart", "dust") == (0, "dust: restarted\n", "")
            assert not hold.done()
        assert hold.result()[0] == 0
        shop.shut_down()


def test_a_folder_whose_path_is_longer_than_a_socket_address():
    with Shop(prefix=os.path.abspath("x" * 200)) as shop:
        shop.when("saw beating")
        assert shop.ask("--hold", "saw") == (0, "saw: held\n", "")
        shop.shut_down()


def connect(shop):
    peer = socket.socket(socket.AF_UNIX)
    peer.settimeout(10)
    peer.connect(os.path.relpath(shop.folder / "socket"))
    return peer


@contextlib.contextmanager
def repeating(*jobs):
    """Runs each job over and over, in a thread of its own, and passes on any failure."""
    done = threading.Event()

    def repeat(job):
        while not done.is_set():
            job()

    with ThreadPoolExecutor(len(jobs)) as pool:
        results = [pool.submit(repeat, job) for job in jobs]
        try:
            yield
        finally:
            done.set()
        for result in results:
            result.result()


def test_silent_and_babbling_commands_delay_nothing():
    with Shop() as shop, contextlib.ExitStack() as stuck:
        shop.when("saw beating")
        wrong_id = b'{"verb":"hold","id":-1,"time_left":5}\n'
        for words in [b"", b"{", b"\xff\n", wrong_id, b"x" * 50_000] * 80:
            with contextlib.suppress(ConnectionError):
                stuck.enter_context(connect(shop)).sendall(words)
        check_still_watching(shop)
        assert shop.ask("--status")[0] == 0
        for _ in range(300):
            stuck.enter_context(connect(shop))
        asked = time.monotonic()
        shop.shut_down()
        assert time.monotonic() - asked < 2 * PROMPTLY and "held" not in shop.log()


def test_a_flood_of_commands_delays_nothing():
    def ask_in_a_crowd():
        with contextlib.suppress(OSError), contextlib.ExitStack() as crowd:
            for peer in [crowd.enter_context(connect(shop)) for _ in range(60)]:
                peer.recv(1)

    with Shop() as shop:
        shop.when("saw beating")
        with repeating(*[ask_in_a_crowd] * 4):
            time.sleep(HEARTBEAT_TIMEOUT + 0.5)
            check_still_watching(shop)
            asked = time.monotonic()
            shop.shut_down()
            assert time.monotonic() - asked < 2 * PROMPTLY
        assert "went quiet" not in shop.log()


def test_a_stuck_save_delays_no_supervision():
    for calls in ["all", "fsync", "/rename"]:
        with Shop() as shop, ThreadPoolExecutor() as pool:
            shop.when("saw beating")
            # The first save starts a thread, which has to be there to be stalled.
            assert shop.ask("--hold", "saw")[0] == shop.ask("--release", "saw")[0] == 0
            shop.when("saw beating", 2)
            with stalled(shop, ".", "holds.new", "holds.json", calls=calls):
                holds = [pool.submit(shop.ask, "--hold", "saw")]
                shop.when("saw stopped", 2)
                crashed = shop.signal("coolant", signal.SIGUSR2)
                assert shop.when("coolant started", 2) - crashed < 2 * PROMPTLY
                if calls != "/rename":  # Stet renames on the thread that serves the commands.
                    holds.append(pool.submit(shop.ask, "--hold", "dust"))
                    shop.wait_for_status("coolant: running\ndust: down, held\nsaw: down, held\n")
                assert not any(hold.done() for hold in holds)
            assert all(hold.result()[0] == 0 for hold in holds)
            shop.shut_down()


def test_supervisors_come_and_go_among_busy_commands():
    def hold_and_release():
        assert (answer := shop.ask("--hold", "dust"))[0] == 0, answer
        shop.ask("--release", "dust")  # Another thread's hold or release may get this refused.
        assert shop.ask("--status")[0] == 0

    with Shop() as shop:
        shop.when("saw beating")
        assert shop.ask("--hold", "saw")[0] == 0
        with repeating(*[hold_and_release] * 8):
            for count in range(2, 6):
                shop.shut_down()
                time.sleep(0.2)
                shop.start_again()
                shop.when("coolant beating", count)
        shop.shut_down()
        assert len(shop.times("saw started")) == 1


run_tests(globals())
