#!/usr/bin/env python3
"""Types among a command's lines and answers its questions, and checks which lines are milestones."""
import time
from stage import ASK, LATE, NOTICE, QUIT, READLINE, SWITCH, run_at_once, run_tests, start_show


# --- Typing that lands among the lines ---


def test_typing_ahead_does_not_hide_a_slow_stand_ins_milestone():
    show = start_show("echo A; sleep 60", "until test -e go; do sleep 0.05; done; echo A; read x; echo B")
    show.wait_to_see("A\r\n")
    show.type("ye" + SWITCH)
    show.wait_for_log("waiting for the stand-in")
    assert NOTICE not in show.seen
    show.let_go()
    show.wait_to_see(NOTICE)
    show.type("s\r")
    show.finish(0)


def test_a_milestone_counts_if_typing_breaks_into_its_line():
    slow = f"printf 'Building... '; echo begun >&2; {LATE}; echo done"
    fast = "echo Building... done"
    for live, stand_in, shown, keys in [
        (f"{fast}; {ASK}", f"{slow}; {ASK}", "Site: ", "blog\r"),
        (slow, fast, "Building... ", "\r"),
    ]:
        show = start_show(f"{live}; sleep 60", f"{stand_in}; echo copying; echo B", ["Building... done", "B"])
        show.wait_for_log("begun")
        show.wait_to_see(shown)
        show.type(keys)
        show.wait_to_see(f"{shown}{keys}\n")
        show.let_go()
        show.wait_for_log("live reached 1")
        show.type(SWITCH)
        show.finish(0)
        assert "copying" in show.seen.partition(f'{NOTICE}, after "Building... done"')[2], show.seen


def test_a_line_that_starts_like_earlier_typing_is_no_milestone():
    for ask, keys, lines, milestone in [
        ("echo ready", "run", "echo unhealthy; echo unhealthy", "healthy"),
        ("stty -echo -icanon; printf ready; head -c 1 >&2", "1", "echo; echo 10 failed", "0 failed"),
    ]:
        show = start_show(
            f"{ask}; {LATE}; {lines}; echo stuck; sleep 60",
            f"echo {milestone}; echo B", [milestone, "B"])
        show.wait_to_see("ready")
        show.type(keys)
        show.wait_until(lambda: keys in show.seen or f"live: {keys}" in show.file("speaker.log"))
        show.let_go()
        show.wait_to_see("stuck")
        show.type(SWITCH)
        show.finish(0)
        assert f"{NOTICE}, from the start" in show.seen, show.seen


def test_typing_a_line_that_reads_like_a_milestone_repeats_no_section():
    start = "echo Commit message:; read m; echo Committed; echo Built"
    show = start_show(
        f"{start}; sleep 60", f"{start}; echo Deploy finished", ["Committed", "Built", "Deploy *"])
    show.wait_to_see("Commit message:\r\n")
    show.type("Deploy the blog\r")
    show.wait_to_see("Built\r\n")
    show.type(SWITCH)
    show.finish(0)
    assert show.seen.count("Committed\r") == show.seen.count("Built\r") == 1, show.seen
    assert "Deploy finished" in show.seen.partition(f'{NOTICE}, after "Built"')[2], show.seen


def test_a_typed_milestone_counts_only_if_each_command_prints_it_back():
    quiet = "echo Built; echo 'Status?'; read s"
    parrot = f'{quiet}; echo "$s"'
    for live, stand_in, code in [(quiet, quiet, 1), (parrot, quiet, 1), (parrot, parrot, 0)]:
        show = start_show(live, stand_in, ["Built", "Done"], "rehearse")
        show.wait_to_see("Status?\r\n")
        show.type("Done\r")
        show.finish(code)


# --- A stand-in that asks late ---


def answer_before_the_stand_in_asks(stand_in):
    show = start_show(
        f"echo Connected; {ASK}; sleep 0.2; touch go; sleep 60", stand_in, ["Connected", "Deployed"])
    show.wait_to_see("Site: ")
    show.type("blog\r")
    show.wait_for_log("stand-in exited")
    show.type(SWITCH)
    return show


def test_a_milestone_counts_straight_after_a_late_question():
    for start in [f"echo Connected; {LATE}", f"{LATE}; echo Connected"]:
        show = answer_before_the_stand_in_asks(f"{start}; {ASK}; echo Deployed")
        show.finish(0)
        after = show.seen.partition(f'{NOTICE}, after "Connected"')[2]
        assert "Deployed" in after and "Connected" not in after, show.seen


def test_a_line_that_only_ends_in_a_milestone_does_not_count_after_a_late_question():
    show = answer_before_the_stand_in_asks(f"echo Connected; {LATE}; {ASK}; echo Not Deployed")
    show.wait_to_see("no stand-in")
    show.type(QUIT)
    show.finish(1)
    assert NOTICE not in show.seen


def test_a_stand_in_that_asked_late_goes_on_from_the_matching_place():
    show = start_show(
        f"echo Connected; {ASK}; echo Created; sleep 60",
        f"echo Connected; {LATE}; {ASK}; echo Created; echo uploading; "
        "printf 'Publish? '; read a; echo publishing; echo Deployed",
        ["Connected", "Created", "Deployed"])
    show.wait_to_see("Site: ")
    show.type("blog\r")
    show.wait_to_see("Created")
    show.type(SWITCH)
    show.wait_to_see("switching soon")
    show.let_go()
    show.wait_to_see("Publish? ")
    show.type("y\r")
    show.finish(0)
    after = show.seen.partition(f'{NOTICE}, after "Created"')[2]
    assert "uploading\r\nPublish? y\r\npublishing\r\nDeployed" in after.replace("\r\r", "\r"), after
    assert "Site: " not in after and "Created" not in after, after


def test_a_milestone_counts_straight_after_a_password():
    show = start_show(
        "echo Connected; stty -echo; printf 'Password: '; read p; stty echo; echo; sleep 60",
        "echo Connected; printf 'Password: '; echo asked >&2; read p; echo Deployed",
        ["Connected", "Deployed"])
    show.wait_to_see("Password: ")
    show.wait_for_log("stand-in: asked")
    show.type("hunter2\r")
    show.wait_for_log("stand-in exited")
    show.type(SWITCH)
    show.finish(0)
    assert "Deployed" in show.seen.partition(NOTICE)[2]
    assert "hunter2" not in show.seen + show.file("speaker.log")


def test_a_milestone_counts_straight_after_a_question_that_one_key_answers():
    ask = "stty -icanon; printf 'Go on? '; head -c 1 > /dev/null; echo A"
    show = start_show(f"{ask}; sleep 0.2; touch go; sleep 60", f"{LATE}; {ask}; echo B")
    show.wait_to_see("Go on? ")
    show.type("y")
    show.wait_for_log("stand-in exited")
    show.type(SWITCH)
    show.finish(0)
    after = show.seen.partition(f'{NOTICE}, after "A"')[2]
    assert "B\r" in after and "Go on?" not in after, show.seen


# --- A milestone that spells out its question ---

SITE_UPLOADED_DEPLOYED = ["Site: *", "Uploaded", "Deployed"]


def switch_to_a_late_stand_in(live_ask, ask, last, then, expected):
    show = start_show(
        f"{live_ask}; {last}; sleep 60",
        f"{LATE}; {ask}; {last}; {then}; sleep 1; echo Deployed", SITE_UPLOADED_DEPLOYED)
    show.wait_to_see("Site: ")
    for key in "blog\r":
        show.type(key)
        show.read()
    show.wait_for_log("live reached 1" if last == "true" else "live reached 2")
    show.type(SWITCH)
    show.wait_to_see("switching soon")
    show.let_go()
    show.wait_to_see(NOTICE)
    show.wait_to_see(expected)
    show.type("\r")
    show.finish(0)
    after = show.seen.partition("not the live demo")[2]
    assert "Deployed" in after and not any(old in after for old in ["Site", "blog", "Uploaded"]), after


def test_a_late_stand_in_takes_over_after_a_milestone_that_spells_out_its_question():
    run_at_once(switch_to_a_late_stand_in, [
        (live_ask, ask, last, *sequel)
        for live_ask in [ASK, READLINE] for ask in [ASK, READLINE] for last in ["echo Uploaded", "true"]
        for sequel in [
            ("echo publishing", "publishing"), ("printf 'Publish? '; read a", "Publish? "), ("read a", ""),
        ]])


def rehearse_slow_typing(delay, milestone):
    demo = f"{ASK}; echo Uploaded; echo publishing; sleep 1; echo Deployed"
    show = start_show(demo, f"sleep {delay}; {demo}", [milestone] + SITE_UPLOADED_DEPLOYED[1:], "rehearse")
    show.wait_to_see("Site: ")
    for pause, keys in [(0.5, "bl"), (1, "og\r")]:
        time.sleep(pause)
        show.type(keys)
    show.finish(0)


def test_a_rehearsal_passes_whether_the_stand_in_asks_before_during_or_after_my_answer():
    run_at_once(rehearse_slow_typing, [
        (delay, milestone) for delay in [0, 1, 3] for milestone in ["Site: *", "Site: blog"]])


run_tests(globals())
