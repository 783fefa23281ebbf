#!/usr/bin/env python3
"""Freezes the stand-in with Ctrl-S at a real terminal, and checks what unfreezes it."""
import time
from stage import ASK, FREEZE, INTERRUPT, LATE, NOTICE, SWITCH, UNFREEZE, run_tests, start_show


def test_a_switch_unfreezes_the_stand_in():
    show = start_show(
        "echo Connected; sleep 60", "echo Connected; sleep 1; echo Deployed", ["Connected", "Deployed"])
    show.wait_to_see("Connected\r\n")
    show.type(FREEZE)
    time.sleep(2)
    show.type(SWITCH)
    show.finish(0)
    assert "Deployed" in show.seen.partition(NOTICE)[2], show.seen


def test_a_stray_ctrl_s_is_undone_wherever_it_has_got_to_when_the_switch_comes():
    for modes in ["echo", "-echo"]:  # With no echo, it's held as a password's key until Enter.
        for presses in [
            [FREEZE, SWITCH], [FREEZE + SWITCH], [SWITCH, FREEZE], [FREEZE, UNFREEZE, FREEZE, SWITCH],
            [FREEZE, INTERRUPT, UNFREEZE, SWITCH], [INTERRUPT, FREEZE, SWITCH],
        ]:
            show = start_show(
                f"stty {modes}; echo A; sleep 60", f'{LATE}; echo A; {ASK}; echo "<$s>"; echo B')
            show.wait_to_see("A\r\n")
            for keys in presses:
                show.type(keys)
                show.read()
            show.let_go()
            show.wait_to_see("Site: ")
            show.type("blog\r")
            show.finish(0)
            assert "<blog>" in show.seen, (presses, show.seen)


def test_a_stand_in_that_reads_ctrl_s_as_a_key_gets_no_ctrl_q():
    show = start_show("echo A; sleep 60", 'stty -ixon; echo A; read s; echo "$s" > got; echo; echo B')
    show.wait_for_log("stand-in reached 1")
    show.type(FREEZE + SWITCH)
    show.wait_to_see(NOTICE)
    show.type("\r")
    show.finish(0)
    assert show.file("got") == FREEZE + "\n"


def test_ctrl_s_after_the_switch_pauses_the_stand_in():
    for key in [UNFREEZE, SWITCH]:
        show = start_show("sleep 60", f"{LATE}; echo B")
        show.wait_for_log("show started")
        show.type(SWITCH + FREEZE)
        show.wait_to_see(NOTICE)
        show.wait_for_log("live was stopped")
        show.let_go()
        time.sleep(0.3)
        assert "stand-in reached" not in show.file("speaker.log")
        show.type(key)
        show.finish(0)


run_tests(globals())
