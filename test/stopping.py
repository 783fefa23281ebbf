#!/usr/bin/env python3
"""Ends real commands by keys and signals, and checks what they get to do and leave behind."""
import signal, time
from stage import INTERRUPT, QUIT, SWITCH, TIDY, Show, run_tests, start_both, start_show


def test_the_program_decides_what_a_signal_does_however_its_line_is_written():
    for line in ["{}", "exec {}", "cd . && MODE=live {}", "{}; true", "({}) # a comment"]:
        show = start_both(line.format(TIDY), TIDY)
        show.type(INTERRUPT)
        show.finish(0)

        show = start_both(line.format(TIDY), "echo A; read x; echo B")
        show.type(SWITCH)
        show.wait_for_log("live was stopped")
        show.type("\r")
        show.finish(0)
        assert "live: tidied" in show.file("speaker.log"), line


def test_a_signal_that_is_not_handled_ends_the_whole_line():
    for wait in ["sleep 60", "read x", "sleep 60 & wait", "x=$(sleep 60)"]:
        for key in [INTERRUPT, QUIT]:
            command = f"echo A; {wait}; echo on > went"
            show = start_both(command, command)
            time.sleep(0.1)  # So that each is in its wait.
            show.type(key)
            if key == INTERRUPT:
                show.wait_for_log("stopped short")
                show.type(SWITCH + INTERRUPT)
            show.finish(1)
            assert not show.file("went"), wait


def test_errors_are_logged_while_the_commands_are_stopped():
    show = start_both(TIDY, "echo A; echo B")
    show.type(SWITCH)
    show.finish(0)
    assert "live: tidied" in show.file("speaker.log")


def test_the_last_errors_are_logged_however_it_ends():
    for ending, code in [(QUIT, 1), (signal.SIGTERM, -15), (signal.SIGHUP, -1), ("\r", 0)]:
        show = start_both("echo A; read x; echo tidied >&2; echo B" if code == 0 else TIDY, TIDY)
        show.type(ending) if code >= 0 else show.process.send_signal(ending)
        show.finish(code)
        assert show.file("speaker.log").count("tidied") == 2 and "tidied" not in show.seen, ending


def test_no_process_is_left_however_it_ends():
    for ending in [QUIT, signal.SIGTERM, signal.SIGHUP]:
        command = "trap '' TERM HUP; sleep 60 & echo $! > {}; wait"
        show = start_show(command.format("one"), command.format("two"))
        show.wait_until(lambda: show.file("one") and show.file("two"))
        show.wait_for_log("show started")
        show.type(QUIT) if ending == QUIT else show.process.send_signal(ending)
        show.finish(1 if ending == QUIT else -ending)
        assert not show.is_running("one") and not show.is_running("two")


def test_quitting_the_wait_for_the_stand_in_keeps_the_rehearsal():
    show = Show()
    show.declare("echo A; echo B", stand_in="sleep 60", offer_after=0.5)
    show.start("rehearse")
    show.wait_to_see("Waiting for the stand-in to finish.")
    show.type(QUIT)
    show.finish(1)
    assert "the stand-in didn't complete" in show.seen, show.seen
    assert "in 1 rehearsal:" in show.piped("timings").stdout


run_tests(globals())
