#!/usr/bin/env -S python3 -B
# Tests the built program when its folder is moved or replaced.
import os
import shutil
import time
from concurrent.futures import ThreadPoolExecutor
from pathlib import Path

from shop import PROMPTLY, Shop, check_still_watching, is_alive, run_tests, stalled, wait_for

LINE = " shutting down, because its folder was moved or replaced\n"


def copy_of(shop):
    """The copy's `events` and `log` are the same files, so that the test can follow them."""
    copy = Path(f"{shop.folder}.new")
    shutil.copytree(shop.folder, copy, ignore=shutil.ignore_patterns("socket", "events", "log"))
    for name in ["events", "log"]:
        os.link(shop.folder / name, copy / name)
    return copy


def swap_in(shop, copy):
    if shop.folder.is_symlink():
        os.symlink(copy.name, "next")
        os.rename("next", shop.folder)
    else:
        shop.folder.rename(f"{shop.folder}.old")
        copy.rename(shop.folder)
    return time.monotonic()


def check_swap_under_a_stubborn_saw(shop):
    shop.when("saw beating")
    saw = shop.pid("saw")
    swapped = swap_in(shop, copy_of(shop))
    wait_for(lambda: LINE in shop.log())
    told = shop.when("saw told")
    assert time.monotonic() - swapped < 1
    time.sleep(swapped + 2 - time.monotonic())
    requests = [["--status"], ["--hold", "saw"], []]  # The last starts a second supervisor.
    with ThreadPoolExecutor() as pool:
        answers = list(pool.map(lambda words: shop.ask(*words), requests))
    assert is_alive(saw) and [answer[:2] for answer in answers] == [(2, "")] * 3, answers
    assert "another supervisor" in answers[2][2]

    assert shop.supervisor.wait(20) == 0 and not shop.survivors()
    assert min(shop.when("coolant told"), shop.when("dust told")) - swapped >= 8
    assert shop.when("coolant told") - told < 8 + PROMPTLY and shop.log().count(LINE) == 1
    assert len(shop.times("coolant started")) == len(shop.times("saw started")) == 1
    assert shop.ask("--hold", "saw") == (0, "saw: held\n", "")


def test_a_folder_that_is_swapped_for_a_copy():
    with Shop(saw="stubborn", grace_period=8) as shop:
        check_swap_under_a_stubborn_saw(shop)


def test_a_link_that_is_pointed_at_a_copy():
    with Shop(saw="stubborn", grace_period=8, is_link=True) as shop:
        check_swap_under_a_stubborn_saw(shop)


def test_a_hold_outlasts_a_swap_for_an_older_copy():
    with Shop() as shop:
        shop.when("saw beating")
        copy = copy_of(shop)
        assert shop.ask("--hold", "saw")[0] == 0
        swap_in(shop, copy)
        shop.supervisor.terminate()
        shop.start_again()
        shop.wait_for_status("coolant: running\ndust: running\nsaw: down, held\n")


def test_files_that_are_replaced_inside_the_folder():
    with Shop() as shop:
        shop.when("saw beating")
        copy = copy_of(shop)
        for name in ["processes.json", "lock", "coolant", "saw"]:
            (copy / name).rename(shop.folder / name)
        time.sleep(1)
        check_still_watching(shop)
        assert "shutting down" not in shop.log()


def test_a_stuck_disk_delays_neither_a_stop_nor_the_exit():
    # Only a whole path can be stalled by its name.
    with Shop(prefix=os.path.abspath("shop")) as shop:
        shop.when("saw beating")
        with stalled(shop, ".", calls="%file,%fstat"):
            time.sleep(0.5)
            check_still_watching(shop)
            asked = time.monotonic()
            shop.supervisor.terminate()
            wait_for(lambda: not is_alive(shop.supervisor.pid))
            assert time.monotonic() - asked < 2 * PROMPTLY and not shop.survivors()


run_tests(globals())
