#!/usr/bin/env python3
"""Switches to the stand-in at a real terminal, and checks what the audience sees."""
import time
from stage import INTERRUPT, LABEL, LATE, NOTICE, SWITCH, run_tests, start_show


def test_a_stall_is_offered_and_switched():
    show = start_show(
        'echo A; read x; echo "real $x"; echo private >&2; setsid sleep 60 & echo $! > pid; wait',
        'echo early; echo A; read x; echo "canned $x"; read y; echo "then $y"; echo B')
    show.wait_to_see("A\r\n")
    show.type("onx\x7fe\r")
    show.wait_until(lambda: show.file("pid") and "Ctrl-T to switch" in show.seen.partition("real one")[2])
    assert "canned" not in show.seen
    show.type(SWITCH)
    show.wait_to_see("canned one")
    show.wait_until(lambda: not show.is_running("pid"))
    show.type("two\r")
    show.finish(0)
    assert show.seen.index(NOTICE) < show.seen.index("canned one") < show.seen.index("then two")
    assert "early" not in show.seen and "private" not in show.seen


def test_ctrl_c_and_the_window_size_reach_both_commands():
    command = 'trap "stty size >&2; echo B; exit" INT; trap "echo resized >&2" WINCH; echo A; ' \
        "while :; do sleep 0.05; done"
    show = start_show(command.replace("exit", "read x; exit 0"), command)
    show.wait_to_see("A\r\n")
    show.wait_for_log("stand-in reached 1")
    show.resize(30, 100)
    show.wait_for_log("live: resized")
    show.wait_for_log("stand-in: resized")
    show.type(INTERRUPT)
    show.wait_for_log("live: 30 100")
    show.wait_for_log("stand-in: 29 100")
    show.type("\r")
    show.finish(0)


def expect_in_order(seen, *texts):
    rest = seen
    for text in texts:
        assert text in rest, (text, seen)
        rest = rest.partition(text)[2]


def test_a_stand_in_that_fails_further_on_is_shown_to_its_end():
    show = start_show("sleep 60", "echo one; echo A; echo two; exit 3", offer_after=0.5)
    show.wait_for_log("stand-in exited with 3")
    time.sleep(1)
    show.type(SWITCH)
    show.finish(1)
    expect_in_order(
        show.seen, f"{NOTICE}, from the start", "one\r", "A\r", "two\r", "That was the offline stand-in")


def test_a_switch_that_is_waiting_lapses_if_the_live_command_completes():
    show = start_show(f"echo A; sleep 2; {LATE}; echo B", "sleep 60", offer_after=0.5)
    show.wait_to_see("A\r\n")
    time.sleep(1)
    show.type(SWITCH)
    show.wait_to_see("switching soon")
    show.let_go()  # On a slow machine, 2 seconds alone might not leave time for that.
    show.finish(0)
    expect_in_order(show.seen, "switching soon", "B\r\n")
    assert NOTICE not in show.seen and "stand-in exited" not in show.file("speaker.log"), show.seen


def test_a_window_of_two_rows_gets_the_notice_and_no_label():
    show = start_show("echo A; sleep 60", "echo A; echo offline; echo B", offer_after=0.5)
    show.wait_to_see("Ctrl-T to switch")
    show.resize(2, 80)
    time.sleep(0.5)  # Nothing shows that it has heard of the new size.
    show.type(SWITCH)
    show.finish(0)
    expect_in_order(show.seen, f'{NOTICE}, after "A"', "offline\r\n", "B\r\n")
    assert LABEL not in show.seen, show.seen


run_tests(globals())
