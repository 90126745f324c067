#!/usr/bin/env -S python3 -B
# Tests the built program when part of a process outlives it.
import contextlib
import os
import signal
import subprocess
import sys
import time
from pathlib import Path

from shop import GRACE_PERIOD, Shop, check_still_watching, is_alive, run_tests, stalled, wait_for

WARNING = "may have left something running that can't be killed"

# It attaches by PTRACE_SEIZE with PTRACE_O_TRACEEXIT, and never lets the process past its exit.
DETAIN = """
import ctypes, sys
print(ctypes.CDLL(None).ptrace(0x4206, int(sys.argv[1]), None, ctypes.c_long(0x40)), flush=True)
sys.stdin.read()
"""


def hold_output(shop, name):
    """Keeps a process's output open from outside its tree, as a shared ssh connection would."""
    return open(f"/proc/{shop.pid(name)}/fd/1", "w")


def test_a_crash_is_noticed_while_its_output_is_held_open():
    with Shop() as shop:
        shop.when("saw beating")
        with hold_output(shop, "coolant"):
            check_still_watching(shop)
            shop.shut_down()


def tracker_of(shop, name):
    """Finds the stet-exec that would clear up after a process."""
    pid = shop.pid(name)
    while not Path(f"/proc/{pid}/cmdline").read_text().startswith("stet-exec"):
        pid = int(Path(f"/proc/{pid}/stat").read_text().rpartition(")")[2].split()[1])
    return pid


def helper_of(shop, name):
    shop.when(f"{name} helped")
    return [row[2] for row in shop.events() if row[:2] == [name, "helped"]][-1]


def kill_tracker(shop, name):
    """A lack of memory might do this."""
    os.kill(tracker_of(shop, name), signal.SIGKILL)


def test_shutdown_leaves_nothing_after_a_tracker_is_killed():
    with Shop(saw="has_helper") as shop:
        shop.when("saw helped")
        kill_tracker(shop, "saw")
        shop.shut_down()


def test_no_part_of_a_process_is_left_when_it_restarts():
    names = ["coolant", "dust", "saw"]
    with Shop(**dict.fromkeys(names, "has_helper has_nested_helper")) as shop:
        for name in names:
            for end in [kill_tracker, lambda shop, name: shop.signal(name, signal.SIGKILL)]:
                shop.when("saw beating")
                starts = len(shop.times(f"{name} started"))
                saw_starts = len(shop.times("saw started"))
                shop.when(f"{name} helped", 2 * starts)
                parts = [row[2] for row in shop.events() if row[0] == name]
                end(shop, name)
                shop.when(f"{name} started", starts + 1)
                assert not any(Path(f"/proc/{pid}").exists() for pid in parts)
                shop.when("saw beating", saw_starts + 1)
        shop.shut_down()


@contextlib.contextmanager
def undying_helper(shop, name):
    """Keeps a process's helper from dying, as a stuck device would."""
    command = [sys.executable, "-c", DETAIN, helper_of(shop, name)]
    with subprocess.Popen(command, stdin=subprocess.PIPE, stdout=subprocess.PIPE) as tracer:
        assert tracer.stdout.readline() == b"0\n"
        yield


def test_the_saw_is_stopped_at_once_though_the_pump_leaves_an_undying_helper():
    with Shop(coolant="has_helper") as shop:
        shop.when("saw beating")
        with undying_helper(shop, "coolant"):
            crashed = shop.signal("coolant", signal.SIGUSR2)
            assert shop.when("saw told") - crashed < 0.25
            shop.when("saw beating", 2)
            assert shop.log().count(f"coolant: {WARNING}") == 1

        # That was one failure, so it has two of its three restarts left.
        for count in [2, 3, 4]:
            shop.when("coolant beating", count)
            shop.signal("coolant", signal.SIGUSR2)
        wait_for(lambda: "coolant: given up on" in shop.log())
        shop.shut_down(exit_code=1)


def test_the_saw_is_not_released_while_the_pump_leaves_an_undying_helper():
    with Shop(coolant="has_helper", manual_start="saw") as shop:
        shop.wait_for_status("coolant: running\ndust: running\nsaw: down, held\n")
        with undying_helper(shop, "coolant"):
            shop.signal("coolant", signal.SIGUSR2)
            time.sleep(0.5)
            assert shop.ask("--status")[1].startswith("coolant: stopping\n")
            assert shop.ask("--release", "saw")[0] == 2
            shop.when("coolant beating", 2)
            assert f"coolant: {WARNING}" in shop.log() and not shop.times("saw started")


def test_with_no_grace_period_the_log_has_a_kill_before_an_unasked_exit():
    with Shop(coolant="has_helper", grace_period=0) as shop:
        shop.when("saw beating")
        with undying_helper(shop, "coolant"):
            shop.signal("coolant", signal.SIGUSR2)
            wait_for(lambda: "coolant: exited with code 3" in shop.log())
        assert shop.log().index("coolant: killing, because") < shop.log().index("coolant: exited")


def test_the_helpers_of_a_script_that_is_told_to_stop_keep_its_grace_period():
    with Shop(script='"$@" & wait', saw="stubborn") as shop:
        shop.when("saw beating")
        asked = time.monotonic()
        assert shop.ask("--hold", "saw")[0] == 0
        assert time.monotonic() - asked >= GRACE_PERIOD and "saw: killing" in shop.log()


def test_an_exit_is_cleared_up_though_its_tracker_is_suspended():
    with Shop() as shop:
        shop.when("saw beating")
        os.kill(tracker_of(shop, "coolant"), signal.SIGSTOP)
        check_still_watching(shop)
        shop.shut_down()


def test_a_program_that_proc_hides_has_not_exited():
    with Shop() as shop:
        shop.when("saw beating")
        files = [f"/proc/{shop.pid('coolant')}/{name}" for name in ["", "stat", "status"]]
        with stalled(shop, *files, how="error=ENOENT"):
            time.sleep(0.5)
        assert not shop.times("saw told")


def beside_a_panel(script):
    """A launcher that starts this script, and then becomes the supervisor."""
    return ["sh", "-c", 'setsid sh -c "$0" & exec "$@"', script]


def test_a_panel_that_goes_into_the_background_outlives_every_stop():
    launcher = beside_a_panel("sleep 1; sleep 60 & echo $! > panel")
    with Shop(launcher=launcher, saw="has_helper") as shop:
        time.sleep(2)
        panel = int(Path("panel").read_text())
        shop.when("saw helped")
        assert shop.ask("--restart", "saw")[0] == 0
        shop.when("saw helped", 2)
        assert shop.ask("--hold", "saw")[0] == 0
        assert {row[0] for row in shop.survivors()} == {"coolant", "dust"}
        shop.signal("dust", signal.SIGUSR2)
        shop.when("dust beating", 2)
        shop.shut_down()
        assert is_alive(panel) and shop.log().endswith(" shut down: nothing is running\n")
        os.kill(panel, signal.SIGKILL)


def test_the_log_tells_of_what_is_killed_after_a_tracker_is():
    # In the second, the saw's script has gone by then, and its helpers are in their grace period.
    for script in ['exec "$@"', '"$@" & wait']:
        with Shop(script=script, saw="stubborn has_helper", grace_period=20) as shop:
            shop.when("saw helped")
            tracker = tracker_of(shop, "saw")
            shop.supervisor.terminate()
            shop.when("saw told")
            os.kill(tracker, signal.SIGKILL)
            shop.shut_down()
            assert f"saw: killing process {helper_of(shop, 'saw')}, which may not" in shop.log()


def test_a_logger_that_it_inherits_is_spared():
    with Shop(launcher=["bash", "-c", 'exec "$@" > >(cat)', "bash"]) as shop:
        shop.when("saw beating")
        check_still_watching(shop)
        shop.shut_down()
        wait_for(lambda: "shut down: nothing" in shop.log())
        assert "may have left" not in shop.log()


run_tests(globals())
