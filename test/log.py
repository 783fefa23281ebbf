#!/usr/bin/env python3
"""Runs a show whose speaker.log can't be written to."""
import resource, signal
from stage import Demo, run_tests


def fail_every_write_to_a_file():
    signal.signal(signal.SIGXFSZ, signal.SIG_IGN)
    resource.setrlimit(resource.RLIMIT_FSIZE, (0, 0))


def test_a_log_that_cannot_be_written_to_does_not_end_the_show():
    demo = Demo()
    demo.declare("echo A; echo oops >&2; echo B", stand_in="echo A; echo B", offer_after=0.5)
    show = demo.piped("show", preexec_fn=fail_every_write_to_a_file)
    assert show.returncode == 0 and show.stdout == "A\nB\n", show
    assert "the log is incomplete" in show.stderr and "oops" not in show.stderr, show
    assert demo.has("speaker.log") and demo.file("speaker.log") == ""


run_tests(globals())
