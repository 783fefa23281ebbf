#!/usr/bin/env python3
"""Runs shows in tmux, and reads what's on its screen."""
import contextlib, os, shutil, subprocess, time
from stage import LABEL, LATE, NOTICE, Demo, run_at_once, run_tests


class Projector(Demo):
    """A demo, and a tmux of its own."""

    def tmux(self, *words):
        return subprocess.run(
            ["tmux", "-u", "-S", "./socket", "-f", "/dev/null", *words],
            cwd=self.folder, capture_output=True, encoding="utf-8", check=True).stdout

    def wait_until(self, condition):
        deadline = time.monotonic() + 15
        while not condition(screen := self.tmux("capture-pane", "-p")):
            assert time.monotonic() < deadline, f"timed out:\n{screen.rstrip()}"
            time.sleep(0.1)
        return screen


@contextlib.contextmanager
def show_in_tmux(live, stand_in, output=b"", pipe=""):
    """A show in 80 by 24, whose folder has `output` in a file of that name."""
    projector = Projector()
    projector.declare(live, stand_in=stand_in, offer_after=0.5)
    projector.write("output", output)
    projector.tmux(
        "new-session", "-d", "-x", "80", "-y", "24",
        "timeout", "--foreground", "60", "sh", "-c", f'"$0" show . {pipe}', os.environ["PROGRAM"])
    try:
        yield projector
    finally:
        projector.tmux("kill-server")


IMAGE = r"printf '\033Pq#0~~~~\033\\'"


def switch_after(output, drawing="true", pipe=""):
    stand_in = f"echo A; {drawing}; echo offline; sleep 60"
    with show_in_tmux("echo A; cat output; sleep 60", stand_in, output, pipe) as projector:
        projector.wait_until(
            lambda _: "live reached 1" in projector.file("speaker.log").rpartition("OFFER")[0])
        projector.tmux("send-keys", "C-t")
        screen = projector.wait_until(lambda screen: "offline" in screen.splitlines())
        assert "\noffline\n" in screen.partition(NOTICE)[2] and (pipe or LABEL in screen), screen


def test_the_notice_is_seen_after_half_an_image():
    run_at_once(switch_after, [(b"\x1bPq#0~~", drawing) for drawing in [IMAGE, "true"]])


SEQUENCES = [
    b"\x1bP0;1q#0~\n~\x07~\x1b\\",  # An image may hold what would end a title,
    b"\x1bPq~\x1b[m\x1b]0;t\x07x",  # or be cut off by other output.
    b"\x1bPtmux;\x1b\x1b_Ga\x1b\x1b\\\x1b\\",
    b"\x1b]0;t\x07", b"\x1b]8;;\n\x1b\\", b"\x1b_G\x07\n\x1b\\", b"\x1b^p\n\x1b\\", b"\x1bXs\n\x1b\\",
    b"\x1bkt\x1b\\", b"\x1b[3\n1m", b"\x1b(0", "€".encode(),
]


def test_the_notice_is_seen_at_whichever_byte_the_output_breaks_off():
    outputs = {sequence[:size + 1] for sequence in SEQUENCES for size in range(len(sequence))}
    run_at_once(switch_after, [(output, "true", pipe) for output in sorted(outputs) for pipe in ["", "| cat"]])


# Shows nothing, and keeps another offer from coming.
TICK = r"while sleep 0.1; do printf '\033[m'; done"


def stall_and_go_on(lines, zeros, later):
    live = f"echo A; seq {lines}; cat output; {LATE}; printf '{later}'; {TICK}"
    with show_in_tmux(live, "echo A; echo B", b"0" * zeros) as projector:
        projector.wait_until(lambda screen: "[Ctrl-T to switch]" in screen)
        projector.let_go()
        text = later.replace("\r", "") if "\r" in later else "0" * zeros + later
        rows = ["A", *map(str, range(1, lines + 1))]
        rows += [line[at:at + 80] for line in text.split("\n") for at in range(0, len(line), 80)]
        projector.wait_until(lambda screen: screen.rstrip().splitlines() == rows[-24:])


def test_the_whole_hint_is_seen_beside_a_stalled_progress_bar_and_leaves_no_trace():
    run_at_once(stall_and_go_on, [
        (lines, zeros, later) for lines in [0, 40] for zeros in [60, 61, 70, 78, 79, 80, 160]
        for later in ["more", "\nmore"] + ["\r" + "1" * zeros + "\nmore"] * (zeros <= 80)])


if shutil.which("tmux"):
    run_tests(globals())
else:
    print("skipped, since tmux isn't installed")
