#!/usr/bin/env python3
"""Types at lines that read like milestones, at a real terminal, and checks where a switch goes on."""
import time
from stage import ASK, INTERRUPT, NOTICE, SWITCH, Show, run_at_once, run_tests


def interrupt_and_switch(show):
    show.type(INTERRUPT)
    time.sleep(1)
    show.type(SWITCH)
    show.wait_until(lambda: "Site: " in show.seen.partition(f'{NOTICE}, after "A"')[2])


def interrupt_a_half_printed_line(trap, is_recorded):
    whole = f"echo A; echo Connected to laptop; {ASK}; echo B"
    hang = f"{trap}; echo A; printf 'Connected to '; sleep 60"
    milestones = ["A", "Connected to *", "B"]
    if is_recorded:
        show = Show(f"if test -e go; then {hang}; fi; {whole}", None, milestones, "record")
        show.wait_to_see("Site: ")
        show.type("blog\r")
        show.finish(0)
        show.let_go()
        show.start("show")
    else:
        show = Show(hang, whole, milestones)
    show.wait_to_see("Connected to ")
    interrupt_and_switch(show)
    show.type("blog\r")
    show.finish(0)
    assert "Connected to laptop" in show.seen, show.seen


def test_ctrl_c_at_a_half_printed_milestone_spares_the_stand_in():
    run_at_once(interrupt_a_half_printed_line, [
        (trap, is_recorded) for trap in ["true", "trap 'echo; exit 1' INT"] for is_recorded in [False, True]])


def interrupt_an_answer(ask, before, after):
    demo = f'echo A; {ask}; echo "sending $s"; echo B'
    show = Show(demo, demo, ["A", "Site: *", "B"])
    show.wait_to_see("Site: ")
    show.type(before)
    show.wait_to_see(f"Site: {before}")
    interrupt_and_switch(show)
    show.type(f"{after}\r")
    show.finish(0)
    assert "sending blog" in show.seen, show.seen


READLINE = """s=$(bash -c 'read -e -p "Site: " s 2> /dev/tty; echo $s')"""


def test_ctrl_c_at_a_question_that_a_milestone_spells_out_leaves_it_open():
    run_at_once(interrupt_an_answer, [
        (ask, *keys) for ask in [ASK, READLINE] for keys in [("bl", "og"), ("", "blog")]])


run_tests(globals())
