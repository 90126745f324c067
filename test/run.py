#!/usr/bin/env -S python3 -B
# Tests the built program with real processes and signals.
import contextlib
import fcntl
import os
import pty
import shutil
import signal
import subprocess
import termios
import time

from shop import GRACE_PERIOD, HEARTBEAT_TIMEOUT, PROMPTLY
from shop import Shop, check_still_watching, run_tests, wait_for


def test_order_of_starts_and_stops():
    with Shop(dust="slow") as shop:
        shop.when("saw beating")
        assert shop.when("saw started") > max(shop.when("coolant beating"), shop.when("dust beating"))
        shop.shut_down()
        assert shop.when("saw stopped") < min(shop.when("coolant told"), shop.when("dust told"))


def test_both_crash_at_once_and_leave_a_helper():
    with Shop(coolant="has_helper") as shop:
        shop.when("saw beating")
        shop.when("coolant helped")
        crashed = shop.signal("coolant", signal.SIGKILL)
        shop.signal("dust", signal.SIGKILL)
        assert shop.when("saw told") - crashed < PROMPTLY
        for name in ["coolant", "dust"]:
            assert shop.when("saw stopped") < shop.when(f"{name} started", 2)
            assert shop.when(f"{name} beating", 2) < shop.when("saw started", 2)
        shop.shut_down()


def test_hang_beside_a_flood_of_output():
    with Shop(coolant="floods", saw="floods") as shop:
        shop.when("saw beating")
        hung = shop.signal("dust", signal.SIGUSR1)
        assert shop.when("saw told") - hung < HEARTBEAT_TIMEOUT + PROMPTLY
        assert shop.when("saw stopped") < shop.when("dust told") < shop.when("saw beating", 2)
        wait_for(lambda: "dust: went quiet" in shop.log())
        assert len(shop.times("coolant started")) == 1
        shop.shut_down()


def test_giving_up():
    with Shop(coolant="crashes") as shop:
        wait_for(lambda: "saw: staying down, because it depends on coolant" in shop.log())
        shop.shut_down(exit_code=1)
        assert len(shop.times("coolant started")) == 4 and not shop.times("saw started")


def test_a_program_that_is_missing_or_cannot_be_run():
    for spoil, reason in [(os.unlink, "is missing"), (lambda p: p.chmod(0o644), "can't be run")]:
        with Shop() as shop:
            shop.when("saw beating")
            spoil(shop.folder / "dust")
            shop.signal("dust", signal.SIGUSR2)
            wait_for(lambda: "dust: given up on" in shop.log())
            shop.shut_down(exit_code=1)
            assert shop.log().count(f"its program {reason}") == 3


def test_arguments_arrive_as_they_were_written():
    words = ["$HOME", "*", "a;b", "'", '"', "`id`", "-x", "\\"]
    with Shop(saw=" ".join(words)) as shop:
        shop.when("saw beating")
        with open(f"/proc/{shop.pid('saw')}/cmdline") as arguments:
            assert arguments.read().split("\0")[3:-1] == words


def test_shutdown_kills_the_stubborn_and_their_helpers():
    with Shop(saw="stubborn has_helper", dust="has_helper") as shop:
        for event in ["saw beating", "saw helped", "dust helped"]:
            shop.when(event)
        asked = time.monotonic()
        shop.shut_down()
        assert GRACE_PERIOD <= shop.when("coolant told") - asked < GRACE_PERIOD + PROMPTLY
        assert "saw: killing" in shop.log()


def test_killing_the_supervisor_leaves_nothing():
    with Shop(saw="stubborn has_helper") as shop:
        shop.when("saw helped")
        shop.supervisor.kill()
        wait_for(lambda: not shop.survivors())


def check_second_is_refused(shop):
    second = subprocess.run(shop.command, capture_output=True, timeout=20)
    assert second.returncode == 2 and b"another supervisor" in second.stderr


def test_a_second_supervisor_is_refused():
    with Shop() as shop:
        shop.when("saw beating")
        check_second_is_refused(shop)
        (shop.folder / "lock").unlink()  # Someone takes it for a stale one.
        check_second_is_refused(shop)
        shop.shut_down()
        assert len(shop.times("coolant started")) == 1


def can_lock(path):
    with open(path, "r+") as file:
        try:
            fcntl.flock(file, fcntl.LOCK_EX | fcntl.LOCK_NB)
        except BlockingIOError:
            return False
        return True


def test_the_file_stays_locked_until_the_supervisor_exits():
    with Shop() as shop:
        shop.when("saw beating")
        assert not can_lock(shop.folder / "lock")
        shop.shut_down()
        assert can_lock(shop.folder / "lock")


def test_signals_that_would_suspend_it():
    with Shop() as shop:
        shop.when("saw beating")
        for number in [signal.SIGTSTP, signal.SIGTTIN, signal.SIGTTOU]:
            os.killpg(shop.supervisor.pid, number)
        check_still_watching(shop)
        shop.shut_down()


def test_a_copy_of_the_program_under_another_name():
    # The system cuts a process's name at 15 bytes, which here is in the middle of a letter.
    with Shop(program=shutil.copy(os.environ["PROGRAM"], "./супервизор")) as shop:
        shop.when("saw beating")
        for number in [signal.SIGTTIN, signal.SIGTTOU]:
            os.killpg(shop.supervisor.pid, number)
        check_still_watching(shop)
        shop.shut_down()


def test_in_the_background_of_a_terminal_that_stops_writers():
    # This process plays the shell, after `stty tostop` and `supervisor FOLDER &`.
    shell, screen = pty.fork()
    if shell == 0:
        modes = termios.tcgetattr(1)
        modes[3] |= termios.TOSTOP
        termios.tcsetattr(1, termios.TCSANOW, modes)
        with Shop(output=1) as shop:
            shop.when("saw beating")
            check_still_watching(shop)
            shop.shut_down()
        os._exit(0)
    shown = b""
    with contextlib.suppress(OSError):  # A read fails once the other side has closed.
        while chunk := os.read(screen, 4096):
            shown += chunk
    assert os.waitpid(shell, 0)[1] == 0 and b"shut down: nothing" in shown, shown.decode()


def check_with_stalled_log(output):
    with Shop(output, coolant="has_helper") as shop:
        shop.when("saw beating")
        shop.when("coolant helped")
        check_still_watching(shop)
        shop.shut_down(exit_code=3)


def test_log_to_a_full_pipe():
    _, writer = os.pipe()
    os.set_blocking(writer, False)
    with contextlib.suppress(BlockingIOError):
        while True:
            os.write(writer, b"x")
    os.set_blocking(writer, True)
    check_with_stalled_log(writer)


def test_log_to_a_paused_terminal():
    _, terminal = pty.openpty()
    termios.tcflow(terminal, termios.TCOOFF)  # This is what Ctrl-S does.
    check_with_stalled_log(terminal)


run_tests(globals())
