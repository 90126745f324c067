#!/usr/bin/env -S python3 -B
# Tests the built program when part of a process outlives it.
from shop import Shop, check_still_watching, run_tests


def hold_output(shop, name):
    """Keeps a process's output open from outside its tree, as a shared ssh connection would."""
    return open(f"/proc/{shop.pid(name)}/fd/1", "w")


def test_a_crash_is_noticed_while_its_output_is_held_open():
    with Shop() as shop:
        shop.when("saw beating")
        with hold_output(shop, "coolant"):
            check_still_watching(shop)
            shop.shut_down()


run_tests(globals())
