#!/usr/bin/env python3
"""Types at lines that read like milestones, at a real terminal, and checks where a switch goes on."""
import time
from stage import ASK, INTERRUPT, LATE, NOTICE, SWITCH, run_at_once, run_tests, start_show


def interrupt_and_switch(show):
    show.type(INTERRUPT)
    time.sleep(1)
    show.type(SWITCH)
    show.wait_until(lambda: "Site: " in show.seen.partition(f'{NOTICE}, after "A"')[2])


def interrupt_a_half_printed_line(trap, is_recorded):
    whole = f"echo A; echo Connected to laptop; {ASK}; echo B"
    hang = f"{trap}; echo A; printf 'Connected to '; sleep 60"
    milestones = ["A", "Connected to *", "B"]
    if is_recorded:
        show = start_show(f"if test -e go; then {hang}; fi; {whole}", None, milestones, "record")
        show.wait_to_see("Site: ")
        show.type("blog\r")
        show.finish(0)
        show.let_go()
        show.start("show")
    else:
        show = start_show(hang, whole, milestones)
    show.wait_to_see("Connected to ")
    interrupt_and_switch(show)
    show.type("blog\r")
    show.finish(0)
    assert "Connected to laptop" in show.seen, show.seen


def test_ctrl_c_at_a_half_printed_milestone_spares_the_stand_in():
    run_at_once(interrupt_a_half_printed_line, [
        (trap, is_recorded) for trap in ["true", "trap 'echo; exit 1' INT"] for is_recorded in [False, True]])


def interrupt_an_answer(ask, before, after):
    demo = f'echo A; {ask}; echo "sending $s"; echo B'
    show = start_show(demo, demo, ["A", "Site: *", "B"])
    show.wait_to_see("Site: ")
    show.type(before)
    show.wait_to_see(f"Site: {before}")
    interrupt_and_switch(show)
    show.type(f"{after}\r")
    show.finish(0)
    assert "sending blog" in show.seen, show.seen


READLINE = """s=$(bash -c 'read -e -p "Site: " s 2> /dev/tty; echo $s')"""


def test_ctrl_c_at_a_question_that_a_milestone_spells_out_leaves_it_open():
    run_at_once(interrupt_an_answer, [
        (ask, *keys) for ask in [ASK, READLINE] for keys in [("bl", "og"), ("", "blog")]])


SITE_UPLOADED_DEPLOYED = ["Site: *", "Uploaded", "Deployed"]


def switch_to_a_late_stand_in(live_ask, ask, last, then, expected):
    show = start_show(
        f"{live_ask}; {last}; sleep 60",
        f"{LATE}; {ask}; {last}; {then}; sleep 1; echo Deployed", SITE_UPLOADED_DEPLOYED)
    show.wait_to_see("Site: ")
    for key in "blog\r":
        show.type(key)
        show.read()
    show.wait_for_log("live reached 1" if last == "true" else "live reached 2")
    show.type(SWITCH)
    show.wait_to_see("switching soon")
    show.let_go()
    show.wait_to_see(NOTICE)
    show.wait_to_see(expected)
    show.type("\r")
    show.finish(0)
    after = show.seen.partition("not the live demo")[2]
    assert "Deployed" in after and not any(old in after for old in ["Site", "blog", "Uploaded"]), after


def test_a_late_stand_in_takes_over_after_a_milestone_that_spells_out_its_question():
    run_at_once(switch_to_a_late_stand_in, [
        (live_ask, ask, last, *sequel)
        for live_ask in [ASK, READLINE] for ask in [ASK, READLINE] for last in ["echo Uploaded", "true"]
        for sequel in [
            ("echo publishing", "publishing"), ("printf 'Publish? '; read a", "Publish? "), ("read a", ""),
        ]])


def rehearse_slow_typing(delay, milestone):
    demo = f"{ASK}; echo Uploaded; echo publishing; sleep 1; echo Deployed"
    show = start_show(demo, f"sleep {delay}; {demo}", [milestone] + SITE_UPLOADED_DEPLOYED[1:], "rehearse")
    show.wait_to_see("Site: ")
    for pause, keys in [(0.5, "bl"), (1, "og\r")]:
        time.sleep(pause)
        show.type(keys)
    show.finish(0)


def test_a_rehearsal_passes_whether_the_stand_in_asks_before_during_or_after_my_answer():
    run_at_once(rehearse_slow_typing, [
        (delay, milestone) for delay in [0, 1, 3] for milestone in ["Site: *", "Site: blog"]])


run_tests(globals())
