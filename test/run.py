#!/usr/bin/env python3
# Tests the built program, $PROGRAM, with real processes and signals. It runs in an empty folder.
import contextlib
import json
import os
import pty
import signal
import subprocess
import sys
import tempfile
import termios
import time
from pathlib import Path

STAND_IN = str(Path(__file__).resolve().with_name("stand_in.py"))
HEARTBEAT_TIMEOUT = 2
GRACE_PERIOD = 1.5
PROMPTLY = 1  # This allows for a busy machine. It takes a few milliseconds on an idle one.


def wait_for(condition):
    deadline = time.monotonic() + 20
    while not condition():
        assert time.monotonic() < deadline, "gave up waiting"
        time.sleep(0.02)


def is_alive(pid):
    try:
        return ") Z " not in Path(f"/proc/{pid}/stat").read_text()
    except (FileNotFoundError, ProcessLookupError):
        return False


class Shop:
    """A supervisor of three stand-ins. Each keyword gives the traits of one."""

    def __init__(self, output=None, **traits):
        self.folder = Path(tempfile.mkdtemp(prefix="the shop's $1 ", dir="."))
        processes = [
            {
                "name": name,
                "command": [sys.executable, STAND_IN, name, *traits.get(name, "").split()],
                "depends_on": ["coolant", "dust"] if name == "saw" else [],
                "heartbeat_timeout": HEARTBEAT_TIMEOUT,
                "grace_period": GRACE_PERIOD,
                "restart_delay": 0.2,
            }
            for name in ["saw", "coolant", "dust"]
        ]
        (self.folder / "processes.json").write_text(json.dumps({"processes": processes}))
        (self.folder / "events").touch()
        with open(self.folder / "log", "w") as log:
            self.command = [os.environ["PROGRAM"], self.folder]
            # It leads a group, as a shell's job does. Signals can't suspend an orphaned group.
            self.supervisor = subprocess.Popen(
                self.command, stdout=output or log, stderr=output or log, preexec_fn=os.setpgrp
            )

    def __enter__(self):
        return self

    def __exit__(self, failure, *_):
        self.supervisor.kill()
        self.supervisor.wait()
        if failure:
            print(self.log(), (self.folder / "events").read_text(), sep="\n")

    def log(self):
        return (self.folder / "log").read_text()

    def events(self):
        return [line.split() for line in (self.folder / "events").read_text().splitlines()]

    def times(self, event):
        return [float(row[3]) for row in self.events() if row[:2] == event.split()]

    def when(self, event, number=1):
        """Waits for an event to have happened this many times, and returns the last one's time."""
        wait_for(lambda: len(self.times(event)) >= number)
        return self.times(event)[number - 1]

    def signal(self, name, number):
        sent = time.monotonic()
        os.kill([int(row[2]) for row in self.events() if row[:2] == [name, "started"]][-1], number)
        return sent

    def survivors(self):
        return [row for row in self.events() if is_alive(row[2])]

    def shut_down(self, exit_code=0):
        self.supervisor.terminate()
        assert self.supervisor.wait(20) == exit_code, self.supervisor.returncode
        assert not self.survivors()


def test_order_of_starts_and_stops():
    with Shop(dust="slow") as shop:
        shop.when("saw beating")
        assert shop.when("saw started") > max(shop.when("coolant beating"), shop.when("dust beating"))
        shop.shut_down()
        assert shop.when("saw stopped") < min(shop.when("coolant told"), shop.when("dust told"))


def test_both_crash_at_once_and_leave_a_helper():
    with Shop(coolant="has_helper") as shop:
        shop.when("saw beating")
        shop.when("coolant helped")
        crashed = shop.signal("coolant", signal.SIGKILL)
        shop.signal("dust", signal.SIGKILL)
        assert shop.when("saw told") - crashed < PROMPTLY
        for name in ["coolant", "dust"]:
            assert shop.when("saw stopped") < shop.when(f"{name} started", 2)
            assert shop.when(f"{name} beating", 2) < shop.when("saw started", 2)
        shop.shut_down()


def test_hang_beside_a_flood_of_output():
    with Shop(coolant="floods", saw="floods") as shop:
        shop.when("saw beating")
        hung = shop.signal("dust", signal.SIGUSR1)
        assert shop.when("saw told") - hung < HEARTBEAT_TIMEOUT + PROMPTLY
        assert shop.when("saw stopped") < shop.when("dust told") < shop.when("saw beating", 2)
        wait_for(lambda: "dust: went quiet" in shop.log())
        assert len(shop.times("coolant started")) == 1
        shop.shut_down()


def test_giving_up():
    with Shop(coolant="crashes") as shop:
        wait_for(lambda: "saw: staying down, because it depends on coolant" in shop.log())
        shop.shut_down(exit_code=1)
        assert len(shop.times("coolant started")) == 4 and not shop.times("saw started")


def test_shutdown_kills_the_stubborn_and_their_helpers():
    with Shop(saw="stubborn has_helper", dust="has_helper") as shop:
        for event in ["saw beating", "saw helped", "dust helped"]:
            shop.when(event)
        asked = time.monotonic()
        shop.shut_down()
        assert GRACE_PERIOD <= shop.when("coolant told") - asked < GRACE_PERIOD + PROMPTLY
        assert "saw: killing" in shop.log()


def test_killing_the_supervisor_leaves_nothing():
    with Shop(saw="stubborn has_helper") as shop:
        shop.when("saw helped")
        shop.supervisor.kill()
        wait_for(lambda: not shop.survivors())


def test_a_second_supervisor_is_refused():
    with Shop() as shop:
        shop.when("saw beating")
        second = subprocess.run(shop.command, capture_output=True, timeout=20)
        assert second.returncode == 2 and b"another supervisor" in second.stderr
        shop.shut_down()
        assert len(shop.times("coolant started")) == 1


def check_still_watching(shop):
    crashed = shop.signal("coolant", signal.SIGUSR2)
    assert shop.when("saw told") - crashed < PROMPTLY
    shop.when("saw beating", 2)


def test_signals_that_would_suspend_it():
    with Shop() as shop:
        shop.when("saw beating")
        for number in [signal.SIGTSTP, signal.SIGTTIN, signal.SIGTTOU]:
            os.killpg(shop.supervisor.pid, number)
        check_still_watching(shop)
        shop.shut_down()


def test_in_the_background_of_a_terminal_that_stops_writers():
    # This process plays the shell, after `stty tostop` and `supervisor FOLDER &`.
    shell, screen = pty.fork()
    if shell == 0:
        modes = termios.tcgetattr(1)
        modes[3] |= termios.TOSTOP
        termios.tcsetattr(1, termios.TCSANOW, modes)
        with Shop(output=1) as shop:
            shop.when("saw beating")
            check_still_watching(shop)
            shop.shut_down()
        os._exit(0)
    shown = b""
    with contextlib.suppress(OSError):  # A read fails once the other side has closed.
        while chunk := os.read(screen, 4096):
            shown += chunk
    assert os.waitpid(shell, 0)[1] == 0 and b"shut down: nothing" in shown, shown.decode()


def check_with_stalled_log(output):
    with Shop(output, coolant="has_helper") as shop:
        shop.when("saw beating")
        shop.when("coolant helped")
        check_still_watching(shop)
        shop.shut_down(exit_code=3)


def test_log_to_a_full_pipe():
    _, writer = os.pipe()
    os.set_blocking(writer, False)
    with contextlib.suppress(BlockingIOError):
        while True:
            os.write(writer, b"x")
    os.set_blocking(writer, True)
    check_with_stalled_log(writer)


def test_log_to_a_paused_terminal():
    _, terminal = pty.openpty()
    termios.tcflow(terminal, termios.TCOOFF)  # This is what Ctrl-S does.
    check_with_stalled_log(terminal)


for name, test in list(globals().items()):
    if name.startswith("test_") and name in (sys.argv[1:] or [name]):
        print(name, flush=True)
        test()
