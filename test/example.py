#!/usr/bin/env python3
"""Runs the example as README.md shows it."""
import os, shutil
from stage import NOTICE, SWITCH, Show, run_tests

shutil.copytree(os.path.join(os.path.dirname(__file__), "..", "example"), "example")


def files():
    return {os.path.join(folder, name) for folder, _, names in os.walk("example") for name in names}


def start_and_answer(show, command, site, has_bad_wifi=False):
    os.environ["BAD_WIFI"] = "1" if has_bad_wifi else ""
    show.start(command)
    show.wait_to_see("Name of the site: ")
    show.type(f"{site}\r")


def switch_at_the_hang(show):
    start_and_answer(show, "show", "shop", has_bad_wifi=True)
    show.wait_until(lambda: "Ctrl-T to switch" in show.seen.partition("sending shop/index.html")[2])
    show.wait_for_log("no route to host")
    show.type(SWITCH)
    show.finish(0)
    return show.seen.partition(NOTICE)[2].replace("\r", "")


def expect_only_ignored_files(earlier):
    ignored = Show("example").file(".gitignore").split()
    assert all(os.path.basename(path) in ignored for path in files() - earlier), files() - earlier


def test_the_example_switches_to_its_stand_in():
    show, earlier = Show("example"), files()
    start_and_answer(show, "rehearse", "blog")
    show.finish(0)
    assert 'before "Deployed"' in show.piped("timings").stdout
    assert "copying shop/logo.svg\nUploaded 3 files\nDeployed" in switch_at_the_hang(show), show.seen
    expect_only_ignored_files(earlier)


def test_the_example_switches_to_its_recording():
    show, earlier = Show("example/recorded"), files()
    start_and_answer(show, "record", "blog")
    show.finish(0)
    start_and_answer(show, "play", "xyz")
    show.finish(0)
    assert "sending blog/logo.svg\nUploaded 3 files\nDeployed" in switch_at_the_hang(show), show.seen
    expect_only_ignored_files(earlier)


run_tests(globals())
