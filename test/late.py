#!/usr/bin/env -S python3 -B
# Tests requests that the built program takes late, or not at all.
import signal
import subprocess
import time

from shop import PROMPTLY, Shop, run_tests, stalled, threads_of, wait_for


def test_a_release_that_a_suspended_supervisor_missed():
    with Shop() as shop:
        shop.when("saw beating")
        assert shop.ask("--hold", "saw")[0] == 0
        shop.supervisor.send_signal(signal.SIGSTOP)
        asked = time.monotonic()
        code, printed, reason = shop.ask("--release", "saw")
        assert (code, printed) == (2, "") and "saw" in reason
        assert 5 <= time.monotonic() - asked < 5 + PROMPTLY
        shop.supervisor.send_signal(signal.SIGCONT)
        shop.when("dust beating", 2)  # The stall has restarted everything.
        shop.wait_for_status("coolant: running\ndust: running\nsaw: down, held\n")
        shop.shut_down()
        assert "released" not in shop.log()


def ask_slowly(shop, *words):
    """Starts a command that takes 1.5 s to send its request, and returns once it has begun to."""
    tracer = ["strace", "-fD", "-e", "sendto", "-e", "inject=sendto:delay_enter=1500ms:when=1"]
    command = subprocess.Popen([*tracer, *shop.command, *words], stderr=subprocess.PIPE)
    traced = b""
    while b"sendto(" not in traced:
        assert (chunk := command.stderr.read1()), traced
        traced += chunk
    return command


def test_requests_that_are_sent_just_after_the_supervisor_stalls():
    with Shop(heartbeat_timeout=60) as shop:
        shop.when("saw beating")
        assert shop.ask("--hold", "saw")[0] == 0
        wait_for(lambda: "saw: exited" in shop.log())
        log = shop.log()
        asked = time.monotonic()
        requests = ["--restart dust", "--restart coolant", "--release saw", "--hold dust"]
        interrupted, *commands = [ask_slowly(shop, *words.split()) for words in requests]
        shop.supervisor.send_signal(signal.SIGSTOP)
        time.sleep(3)
        interrupted.terminate()
        assert [command.wait(5) for command in commands] == [2, 2, 2]
        assert 5 <= time.monotonic() - asked < 5 + PROMPTLY

        shop.supervisor.send_signal(signal.SIGCONT)
        time.sleep(PROMPTLY)
        assert shop.log() == log
        shop.shut_down()
        shop.start_again()
        shop.wait_for_status("coolant: running\ndust: running\nsaw: down, held\n")


def test_a_request_that_is_sent_just_after_the_event_loop_alone_stalls():
    with Shop(heartbeat_timeout=60) as shop:
        shop.when("saw beating")
        command = ask_slowly(shop, "--restart", "saw")
        with stalled(shop, threads=[shop.supervisor.pid]):
            assert command.wait(5 + PROMPTLY) == 2
        time.sleep(PROMPTLY)
        assert "restarting" not in shop.log()


def test_both_sides_agree_after_a_stall_just_as_a_request_is_taken():
    # The supervisor's second line says that it's taken. It stalls just before that, or just after.
    for delay, is_heard in [("delay_enter", False), ("delay_exit", True)]:
        with Shop() as shop:
            shop.when("saw beating")
            # The event loop's thread is left out, since it signals its children by the same call.
            others = set(threads_of(shop)) - {shop.supervisor.pid}
            with stalled(shop, calls="sendto", how=f"{delay}=6s:when=2", threads=others):
                assert shop.ask("--restart", "saw")[0] == (0 if is_heard else 2)
            time.sleep(PROMPTLY)
            assert ("restarting" in shop.log()) == is_heard


run_tests(globals())
