#!/usr/bin/env python3
"""Mistypes passwords at a real terminal, and checks which answers the stand-in gets."""
from stage import ASK, LATE, NOTICE, SWITCH, Show, run_tests

ONCE = "stty -echo; printf 'Password: '; read p; stty echo; echo"
UNTIL_RIGHT = f'until test "$p" = hunter2; do {ONCE}; done'
KEEP = 'read p; echo "$p" >> got'


def expect_no_password(show):
    assert "hunter" not in show.seen + show.file("speaker.log"), show.seen


def mistype(show):
    show.wait_to_see("Password: ")
    show.type("hunter3\r")
    show.wait_until(lambda: show.seen.count("Password: ") == 2)


def answer_the_stand_in(show):
    show.wait_until(lambda: "Site: " in show.seen.partition(NOTICE)[2])
    show.type("blog\r")


def test_a_retry_only_reaches_a_stand_in_that_asks_again():
    for log_in, got in [(ONCE, ["hunter3"]), (UNTIL_RIGHT, ["hunter3", "hunter2"])]:
        for start in ["true", LATE]:
            for then in ["true", ASK]:
                show = Show(
                    f"{UNTIL_RIGHT}; echo A; {then}; sleep 60",
                    f'{start}; {log_in.replace("read p", KEEP)}; echo A; {ASK}; echo "sending $s"; echo B')
                mistype(show)
                show.type("hunter2\r")
                show.wait_for_log("live reached 1")
                if then == ASK:
                    show.wait_to_see("Site: ")
                    show.type("blog\r")
                show.type(SWITCH)
                show.read()
                show.let_go()
                if then != ASK:
                    answer_the_stand_in(show)
                show.finish(0)
                assert "sending blog" in show.seen and show.file("got").split() == got, show.seen
                expect_no_password(show)


run_tests(globals())
