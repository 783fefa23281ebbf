#!/usr/bin/env python3
"""Checks which pauses a rehearsal measures, and times the offer, by a real clock."""
import random, time
from datetime import datetime
from stage import LATE, NOTICE, SWITCH, UNFREEZE, run_tests, start_show


def logged_at(show, text):
    line = next(line for line in show.file("speaker.log").splitlines() if text in line)
    return datetime.strptime(line.split()[0], "%Y-%m-%dT%H:%M:%S.%fZ")


def expect_offer(seconds, offer_after, pauses):
    show = start_show(
        "echo A; sleep 60", "echo A; echo canned; echo B", pauses=pauses, offer_after=offer_after)
    show.wait_to_see("Ctrl-T to switch")
    show.type(SWITCH)
    show.finish(0)
    log = show.file("speaker.log")
    silence = (logged_at(show, "OFFER") - logged_at(show, "live reached 1")).total_seconds()
    assert abs(silence - seconds) < 0.5 and f"more than {seconds:.1f}s" in log, log
    assert "canned" in show.seen.split(NOTICE)[1] and "not rehearsed" not in show.seen, show.seen


def test_offer_after_replaces_the_usual_time():
    expect_offer(5, offer_after=5, pauses=[4000])


def test_offer_after_needs_no_rehearsed_pause():
    expect_offer(2.5, offer_after=2.5, pauses=[])


def test_a_rehearsed_pause_outlasts_a_shorter_offer_after():
    expect_offer(2, offer_after=0.1, pauses=[2000])


def test_tapping_through_a_rehearsed_step_does_not_make_it_prompt_an_offer():
    step = "echo Connected; sleep 4; echo; echo Deployed"
    rehearsals = {key: start_show(step, step, ["Connected", "Deployed"], "rehearse") for key in "\r "}
    for _ in range(7):
        time.sleep(0.5)
        for key, rehearsal in rehearsals.items():
            rehearsal.type(key)
    shows = []
    for rehearsal in rehearsals.values():
        rehearsal.finish(0)
        assert 3500 < rehearsal.saved_pauses()[1] < 5000, rehearsal.seen
        shows.append(start_show(step, step, ["Connected", "Deployed"], pauses=rehearsal.saved_pauses()))
    for show in shows:
        show.finish(0)
        assert "OFFER" not in show.file("speaker.log")


# Each key that a terminal treats in its own way, and a few that it doesn't.
KEYS = [*"ab _.é\t\r\n\x7f\x7f\x00\x01\x03\x04\x08\x11\x12\x13\x15\x16\x17\x1a", "\x1b[A"]
MODES = "-echo echonl -icanon -isig -iexten -ixon -icrnl -onlcr -opost -echoctl -echoe -echok " \
    "-echoke noflsh".split()


def test_no_key_ends_a_rehearsed_pause_whatever_the_terminal_makes_of_it():
    draw = random.Random(1)
    runs = []
    for count in range(32):
        modes = " ".join(["echo"] + draw.sample(MODES, count % 4))
        live = f"stty {modes}; trap '' INT TSTP; echo A; {LATE}; echo; echo B"
        presses = ["".join(draw.choices(KEYS, k=draw.choice([1, 1, 4]))) for _ in range(30)]
        runs.append((start_show(live, "echo A; echo B", command="rehearse"), modes, presses + [UNFREEZE * 2]))
    for show, _, _ in runs:
        show.wait_to_see("A")
        show.wait_for_log("stand-in exited")
    start = time.monotonic()
    time.sleep(0.3)
    for at in range(31):
        for show, _, presses in runs:
            show.type(presses[at])
        time.sleep(0.05)
    time.sleep(0.3)
    quiet_ms = int((time.monotonic() - start) * 1000)
    for show, _, _ in runs:
        show.let_go()
    for show, modes, presses in runs:
        show.finish(0)
        assert show.saved_pauses()[1] >= quiet_ms, (show.saved_pauses(), modes, presses, show.seen)


def test_a_commands_own_echoing_ends_a_rehearsed_pause():
    for modes in ["echo", "-echo"]:
        live = f"stty {modes}; echo A; head -n 1; {LATE}; echo B"
        show = start_show(live, "echo A; echo B", command="rehearse")
        show.wait_to_see("A\r\n")
        start = time.monotonic()
        time.sleep(0.5)
        show.type("x\r")
        time.sleep(0.5)
        whole_ms = (time.monotonic() - start) * 1000
        show.let_go()
        show.finish(0)
        assert show.saved_pauses()[1] < whole_ms, show.seen


run_tests(globals())
