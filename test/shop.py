# What the scripts share. They run the built program, $PROGRAM, in an empty folder.
import contextlib
import fcntl
import json
import os
import signal
import subprocess
import sys
import tempfile
import time
from pathlib import Path

STAND_IN = str(Path(__file__).resolve().with_name("stand_in.py"))
DEPENDS_ON = {"saw": ["coolant", "dust"], "coolant": [], "dust": [], "feeder": ["saw"]}
HEARTBEAT_TIMEOUT = 2
GRACE_PERIOD = 1.5
PROMPTLY = 1  # This allows for a busy machine. It takes a few milliseconds on an idle one.


def wait_for(condition):
    deadline = time.monotonic() + 20
    while not condition():
        assert time.monotonic() < deadline, "gave up waiting"
        time.sleep(0.02)


def is_alive(pid):
    try:
        return ") Z " not in Path(f"/proc/{pid}/stat").read_text()
    except (FileNotFoundError, ProcessLookupError):
        return False


class Shop:
    """A supervisor of three stand-ins, in a new folder.

    saw, coolant, dust: that stand-in's traits, as words that stand_in.py knows.
    output: where the supervisor prints, in place of the file `log`.
    stuck: a program that doesn't load until `unstick`, as if its disk had stalled. That may be a
        fourth, the feeder, which starts while the saw is cutting.
    launcher, program: the words that go before the supervisor's file, and that file.
    script: the one line of the shell script that runs each stand-in.
    grace_period, heartbeat_timeout: every process's, in seconds.
    manual_start: the name of the process that has it, if any.
    prefix: how the folder's name begins.
    is_link: whether the supervisor is given a link to the folder.
    """

    def __init__(
        self,
        output=None,
        *,
        saw="",
        coolant="",
        dust="",
        stuck=None,
        launcher=(),
        program=os.environ["PROGRAM"],
        script='exec "$@"',
        grace_period=GRACE_PERIOD,
        heartbeat_timeout=HEARTBEAT_TIMEOUT,
        manual_start=None,
        prefix="the shop's $1 ",
        is_link=False,
    ):
        traits = {"saw": saw, "coolant": coolant, "dust": dust, "feeder": ""}
        self.folder = Path(tempfile.mkdtemp(prefix=prefix, dir="."))
        if is_link:
            self.folder.symlink_to(self.folder.rename(f"{self.folder}.real").name)
        names = [name for name in DEPENDS_ON if name != "feeder" or name == stuck]
        processes = [
            {
                "name": name,
                "command": [f"./{name}", sys.executable, STAND_IN, name, *traits[name].split()],
                "depends_on": DEPENDS_ON[name],
                "heartbeat_timeout": heartbeat_timeout,
                "grace_period": grace_period,
                "restart_delay": 0.2,
                "manual_start": name == manual_start,
            }
            for name in names
        ]
        (self.folder / "processes.json").write_text(json.dumps({"processes": processes}))
        (self.folder / "events").touch()
        for name in names:
            (self.folder / name).write_text(f"#!/bin/sh\n{script}\n")
            (self.folder / name).chmod(0o755)
        if stuck:
            # Whoever opens a leased file waits for its holder, who is told so by SIGIO.
            signal.signal(signal.SIGIO, lambda *_: None)
            self.lease = open(self.folder / stuck)
            fcntl.fcntl(self.lease, fcntl.F_SETLEASE, fcntl.F_WRLCK)
        self.launcher = launcher
        self.command = [program, self.folder]
        self.start(output)

    def start(self, output=None):
        with open(self.folder / "log", "a") as log:
            # It leads a group, as a shell's job does. Signals can't suspend an orphaned group.
            self.supervisor = subprocess.Popen(
                [*self.launcher, *self.command],
                stdout=output or log,
                stderr=output or log,
                preexec_fn=os.setpgrp,
            )

    def start_again(self):
        self.supervisor.wait(20)
        wait_for(lambda: not self.survivors())
        self.start()

    def ask(self, *words):
        """Runs a command, and returns its exit code, its output and its standard error."""
        ended = subprocess.run([*self.command, *words], capture_output=True, text=True, timeout=30)
        return ended.returncode, ended.stdout, ended.stderr

    def wait_for_status(self, expected):
        wait_for(lambda: self.ask("--status") == (0, expected, ""))

    def __enter__(self):
        return self

    def __exit__(self, failure, *_):
        self.supervisor.kill()
        self.supervisor.wait()
        if failure:
            for row in self.survivors():
                with contextlib.suppress(ProcessLookupError):
                    os.kill(int(row[2]), signal.SIGKILL)
            print(self.log(), (self.folder / "events").read_text(), sep="\n")

    def wait_until_stuck(self):
        wait_for(lambda: fcntl.fcntl(self.lease, fcntl.F_GETLEASE) != fcntl.F_WRLCK)

    def unstick(self):
        self.lease.close()

    def log(self):
        return (self.folder / "log").read_text()

    def events(self):
        return [line.split() for line in (self.folder / "events").read_text().splitlines()]

    def times(self, event):
        return [float(row[3]) for row in self.events() if row[:2] == event.split()]

    def when(self, event, number=1):
        """Waits for an event to have happened this many times, and returns the last one's time."""
        wait_for(lambda: len(self.times(event)) >= number)
        return self.times(event)[number - 1]

    def pid(self, name):
        return [int(row[2]) for row in self.events() if row[:2] == [name, "started"]][-1]

    def signal(self, name, number):
        sent = time.monotonic()
        os.kill(self.pid(name), number)
        return sent

    def survivors(self):
        return [row for row in self.events() if is_alive(row[2])]

    def shut_down(self, exit_code=0):
        self.supervisor.terminate()
        assert self.supervisor.wait(20) == exit_code, self.supervisor.returncode
        assert not self.survivors()


def threads_of(shop):
    return [int(thread) for thread in os.listdir(f"/proc/{shop.supervisor.pid}/task")]


@contextlib.contextmanager
def stalled(shop, *names, calls="all", how="delay_enter=60s", threads=None):
    """Holds up each system call that the supervisor makes on these files, as a stuck disk would."""
    command = ["strace", "-o", "/dev/null", "-e", f"inject={calls}:{how}"]
    command += [f"-P{(shop.folder / name).resolve()}" for name in names]
    threads = threads or threads_of(shop)
    command += [f"-p{thread}" for thread in threads]
    with subprocess.Popen(command, stderr=subprocess.PIPE, text=True) as tracer:
        try:
            for _ in threads:
                assert "attached" in (line := tracer.stderr.readline()), line
            yield
        finally:
            tracer.kill()


def check_still_watching(shop):
    crashed = shop.signal("coolant", signal.SIGUSR2)
    assert shop.when("saw told") - crashed < PROMPTLY
    shop.when("saw beating", 2)


def run_tests(definitions):
    """Runs a script's tests, or just those that its command line names."""
    for name, test in list(definitions.items()):
        if name.startswith("test_") and name in (sys.argv[1:] or [name]):
            print(name, flush=True)
            test()
