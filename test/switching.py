#!/usr/bin/env python3
"""Switches to the stand-in at a real terminal, and checks what the audience sees."""
from stage import INTERRUPT, NOTICE, SWITCH, run_tests, start_show


def test_a_stall_is_offered_and_switched():
    show = start_show(
        'echo A; read x; echo "real $x"; echo private >&2; setsid sleep 60 & echo $! > pid; wait',
        'echo early; echo A; read x; echo "canned $x"; read y; echo "then $y"; echo B')
    show.wait_to_see("A\r\n")
    show.type("onx\x7fe\r")
    show.wait_until(lambda: show.file("pid") and "Ctrl-T to switch" in show.seen.partition("real one")[2])
    assert "canned" not in show.seen
    show.type(SWITCH)
    show.wait_to_see("canned one")
    show.wait_until(lambda: not show.is_running("pid"))
    show.type("two\r")
    show.finish(0)
    assert show.seen.index(NOTICE) < show.seen.index("canned one") < show.seen.index("then two")
    assert "early" not in show.seen and "private" not in show.seen


def test_ctrl_c_and_the_window_size_reach_both_commands():
    command = 'trap "stty size >&2; echo B; exit" INT; trap "echo resized >&2" WINCH; echo A; ' \
        "while :; do sleep 0.05; done"
    show = start_show(command.replace("exit", "read x; exit 0"), command)
    show.wait_to_see("A\r\n")
    show.wait_for_log("stand-in reached 1")
    show.resize(30, 100)
    show.wait_for_log("live: resized")
    show.wait_for_log("stand-in: resized")
    show.type(INTERRUPT)
    show.wait_for_log("live: 30 100")
    show.wait_for_log("stand-in: 29 100")
    show.type("\r")
    show.finish(0)


run_tests(globals())
