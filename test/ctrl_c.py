#!/usr/bin/env python3
"""Presses Ctrl-C at a real terminal, both as a reflex at a hang and as part of the demo."""
import time
from stage import (
    ASK, FREEZE, INTERRUPT, LATE, NOTICE, READLINE, SWITCH, TIDY,
    run_at_once, run_tests, start_both, start_show)


# --- At a hang ---


def test_ctrl_c_at_a_hung_demo_spares_the_stand_in():
    for trap in ["", "trap '' INT; "]:
        for cue in ["Connected\r\n", "Ctrl-T to switch"]:
            show = start_show(
                f"{trap}echo Connected; sleep 60",
                f'echo Connected; {ASK}; echo "got $s"; echo Deployed', ["Connected", "Deployed"])
            show.wait_to_see(cue)
            for key in [INTERRUPT] * 3 + [SWITCH]:
                show.type(key)
                time.sleep(0.1)
            show.type("blog\r")
            show.finish(0)
            after = show.seen.partition(NOTICE)[2]
            assert "got blog\r" in after and "Deployed" in after, show.seen


def interrupt_and_switch(show):
    show.type(INTERRUPT)
    time.sleep(1)
    show.type(SWITCH)
    show.wait_until(lambda: "Site: " in show.seen.partition(f'{NOTICE}, after "A"')[2])


def interrupt_a_half_printed_line(trap, is_recorded):
    whole = f"echo A; echo Connected to laptop; {ASK}; echo B"
    hang = f"{trap}; echo A; printf 'Connected to '; sleep 60"
    milestones = ["A", "Connected to *", "B"]
    if is_recorded:
        show = start_show(f"if test -e go; then {hang}; fi; {whole}", None, milestones, "record")
        show.wait_to_see("Site: ")
        show.type("blog\r")
        show.finish(0)
        show.let_go()
        show.start("show")
    else:
        show = start_show(hang, whole, milestones)
    show.wait_to_see("Connected to ")
    interrupt_and_switch(show)
    show.type("blog\r")
    show.finish(0)
    assert "Connected to laptop" in show.seen, show.seen


def test_ctrl_c_at_a_half_printed_milestone_spares_the_stand_in():
    run_at_once(interrupt_a_half_printed_line, [
        (trap, is_recorded) for trap in ["true", "trap 'echo; exit 1' INT"] for is_recorded in [False, True]])


def interrupt_an_answer(ask, before, after):
    demo = f'echo A; {ask}; echo "sending $s"; echo B'
    show = start_show(demo, demo, ["A", "Site: *", "B"])
    show.wait_to_see("Site: ")
    show.type(before)
    show.wait_to_see(f"Site: {before}")
    interrupt_and_switch(show)
    show.type(f"{after}\r")
    show.finish(0)
    assert "sending blog" in show.seen, show.seen


def test_ctrl_c_at_a_question_that_a_milestone_spells_out_leaves_it_open():
    run_at_once(interrupt_an_answer, [
        (ask, *keys) for ask in [ASK, READLINE] for keys in [("bl", "og"), ("", "blog")]])


# --- As part of the demo ---


def serve(then):
    return f"trap 'stopped=1' INT; echo Serving; until test $stopped; do sleep 0.05; done; {then}"


def test_a_ctrl_c_that_is_part_of_the_demo_reaches_the_stand_in_however_late_it_is():
    for start in ["true", "sleep 2"]:
        show = start_show(
            serve("echo Stopped; sleep 60"), f"{start}; {serve('echo Stopped; echo Deployed')}",
            ["Serving", "Stopped", "Deployed"])
        show.wait_to_see("Serving\r\n")
        show.type(INTERRUPT)
        show.wait_to_see("Stopped\r\n")
        show.type(SWITCH)
        show.finish(0)
        assert show.seen.count("Stopped\r") == 1, show.seen
        assert "Deployed" in show.seen.partition(NOTICE)[2], show.seen


def test_a_rehearsal_that_ends_with_ctrl_c_is_saved():
    for start in ["true", LATE]:
        show = start_show(serve("exit 0"), f"{start}; {serve('exit 0')}", ["Serving"], "rehearse")
        show.wait_to_see("Serving\r\n")
        show.type(INTERRUPT)
        show.wait_for_log("live exited")
        show.let_go()
        show.finish(0)
        assert "in 2 rehearsals" in show.seen, show.seen


def test_a_late_stand_in_loses_neither_of_two_ctrl_cs_nor_the_answers_beside_them():
    twice = "n=0; trap 'n=$((n+1)); echo got $n' INT; echo Serving; read a; echo waiting; " \
        'until test $n = 2; do sleep 0.05; done; read b; echo "$a $b" >&2; echo Stopped'
    show = start_show(twice, f"{LATE}; {twice}", ["Serving", "Stopped"], "rehearse")
    for cue, keys in [
        ("Serving", "one\r"), ("waiting", INTERRUPT), ("got 1", INTERRUPT), ("got 2", "two\r"),
    ]:
        show.wait_to_see(cue)
        time.sleep(0.25)  # The stand-in gets them no further apart than they're typed.
        show.type(keys)
    show.wait_for_log("live exited")
    show.let_go()
    show.finish(0)
    assert "stand-in: one two" in show.file("speaker.log")


def test_ctrl_c_undoes_a_stray_ctrl_s_for_a_late_stand_in_as_it_does_for_the_live_command():
    show = start_show(serve("exit 0"), f"{LATE}; {serve('exit 0')}", ["Serving"], "rehearse")
    show.wait_to_see("Serving\r\n")
    show.type(FREEZE + INTERRUPT)
    show.wait_for_log("live exited")
    show.let_go()
    show.finish(0)


def test_a_program_that_handles_ctrl_c_can_complete():
    show = start_both(TIDY, TIDY)
    show.type(INTERRUPT)
    show.finish(0)


run_tests(globals())
