#!/usr/bin/env python3
"""Times the offer that offer_after sets, at a real terminal and by a real clock."""
from datetime import datetime
from stage import NOTICE, SWITCH, run_tests, start_show


def logged_at(show, text):
    line = next(line for line in show.file("speaker.log").splitlines() if text in line)
    return datetime.strptime(line.split()[0], "%Y-%m-%dT%H:%M:%S.%fZ")


def expect_offer(seconds, offer_after, pauses):
    show = start_show("echo A; sleep 60", "echo A; echo canned; echo B", pauses=pauses, offer_after=offer_after)
    show.wait_to_see("Ctrl-T to switch")
    show.type(SWITCH)
    show.finish(0)
    log = show.file("speaker.log")
    silence = (logged_at(show, "OFFER") - logged_at(show, "live reached 1")).total_seconds()
    assert abs(silence - seconds) < 0.5 and f"more than {seconds:.1f}s" in log, log
    assert "canned" in show.seen.split(NOTICE)[1] and "not rehearsed" not in show.seen, show.seen


def test_offer_after_replaces_the_usual_time():
    expect_offer(5, offer_after=5, pauses=[4000])


def test_offer_after_needs_no_rehearsed_pause():
    expect_offer(2.5, offer_after=2.5, pauses=[])


def test_a_rehearsed_pause_outlasts_a_shorter_offer_after():
    expect_offer(2, offer_after=0.1, pauses=[2000])


run_tests(globals())
