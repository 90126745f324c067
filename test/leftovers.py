#!/usr/bin/env -S python3 -B
# Tests the built program when part of a process outlives it.
import os
import signal
from pathlib import Path

from shop import Shop, check_still_watching, run_tests, wait_for


def hold_output(shop, name):
    """Keeps a process's output open from outside its tree, as a shared ssh connection would."""
    return open(f"/proc/{shop.pid(name)}/fd/1", "w")


def test_a_crash_is_noticed_while_its_output_is_held_open():
    with Shop() as shop:
        shop.when("saw beating")
        with hold_output(shop, "coolant"):
            check_still_watching(shop)
            shop.shut_down()


def kill_tracker(shop, name):
    """Kills the stet-exec that would clear up after a process, as a lack of memory might."""
    status = Path(f"/proc/{shop.pid(name)}/stat").read_text()
    tracker = int(status.rpartition(")")[2].split()[1])
    assert Path(f"/proc/{tracker}/cmdline").read_text().startswith("stet-exec")
    os.kill(tracker, signal.SIGKILL)


def test_shutdown_leaves_nothing_after_a_tracker_is_killed():
    with Shop(saw="has_helper") as shop:
        shop.when("saw helped")
        kill_tracker(shop, "saw")
        shop.shut_down()


def test_no_part_of_a_process_is_left_when_it_restarts():
    names = ["coolant", "dust", "saw"]
    with Shop(**dict.fromkeys(names, "has_helper has_nested_helper")) as shop:
        for name in names:
            for end in [kill_tracker, lambda shop, name: shop.signal(name, signal.SIGKILL)]:
                shop.when("saw beating")
                starts = len(shop.times(f"{name} started"))
                saw_starts = len(shop.times("saw started"))
                shop.when(f"{name} helped", 2 * starts)
                parts = [row[2] for row in shop.events() if row[0] == name]
                end(shop, name)
                shop.when(f"{name} started", starts + 1)
                assert not any(Path(f"/proc/{pid}").exists() for pid in parts)
                shop.when("saw beating", saw_starts + 1)
        shop.shut_down()


def test_a_logger_that_it_inherits_is_spared():
    with Shop(launcher=["bash", "-c", 'exec "$@" > >(cat)', "bash"]) as shop:
        shop.when("saw beating")
        check_still_watching(shop)
        shop.shut_down()
        wait_for(lambda: "shut down: nothing" in shop.log())
        assert "may have left" not in shop.log()


run_tests(globals())
