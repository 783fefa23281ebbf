#!/usr/bin/env python3
"""Presses keys that could harm the stand-in or mislead the show, at a real terminal."""
import random, time
from stage import ASK, INTERRUPT, LATE, NOTICE, SWITCH, run_tests, start_show

STOP, START = "\x13", "\x11"
CONNECTED_DEPLOYED = ["Connected", "Deployed"]


def serve(then):
    return f"trap 'stopped=1' INT; echo Serving; until test $stopped; do sleep 0.05; done; {then}"


def test_ctrl_c_at_a_hung_demo_spares_the_stand_in():
    for trap in ["", "trap '' INT; "]:
        for cue in ["Connected\r\n", "Ctrl-T to switch"]:
            show = start_show(
                f"{trap}echo Connected; sleep 60",
                f'echo Connected; {ASK}; echo "got $s"; echo Deployed', CONNECTED_DEPLOYED)
            show.wait_to_see(cue)
            for key in [INTERRUPT] * 3 + [SWITCH]:
                show.type(key)
                time.sleep(0.1)
            show.type("blog\r")
            show.finish(0)
            after = show.seen.partition(NOTICE)[2]
            assert "got blog\r" in after and "Deployed" in after, show.seen


def test_a_ctrl_c_that_is_part_of_the_demo_reaches_the_stand_in_however_late_it_is():
    for start in ["true", "sleep 2"]:
        show = start_show(
            serve("echo Stopped; sleep 60"), f"{start}; {serve('echo Stopped; echo Deployed')}",
            ["Serving", "Stopped", "Deployed"])
        show.wait_to_see("Serving\r\n")
        show.type(INTERRUPT)
        show.wait_to_see("Stopped\r\n")
        show.type(SWITCH)
        show.finish(0)
        assert show.seen.count("Stopped\r") == 1, show.seen
        assert "Deployed" in show.seen.partition(NOTICE)[2], show.seen


def test_a_rehearsal_that_ends_with_ctrl_c_is_saved():
    for start in ["true", LATE]:
        show = start_show(serve("exit 0"), f"{start}; {serve('exit 0')}", ["Serving"], "rehearse")
        show.wait_to_see("Serving\r\n")
        show.type(INTERRUPT)
        show.wait_for_log("live exited")
        show.let_go()
        show.finish(0)
        assert "in 2 rehearsals" in show.seen, show.seen


def test_a_late_stand_in_loses_neither_of_two_ctrl_cs_nor_the_answers_beside_them():
    twice = "n=0; trap 'n=$((n+1)); echo got $n' INT; echo Serving; read a; echo waiting; " \
        'until test $n = 2; do sleep 0.05; done; read b; echo "$a $b" >&2; echo Stopped'
    show = start_show(twice, f"{LATE}; {twice}", ["Serving", "Stopped"], "rehearse")
    for cue, keys in [
        ("Serving", "one\r"), ("waiting", INTERRUPT), ("got 1", INTERRUPT), ("got 2", "two\r"),
    ]:
        show.wait_to_see(cue)
        time.sleep(0.25)  # The stand-in gets them no further apart than they're typed.
        show.type(keys)
    show.wait_for_log("live exited")
    show.let_go()
    show.finish(0)
    assert "stand-in: one two" in show.file("speaker.log")


def test_a_switch_unfreezes_the_stand_in():
    show = start_show("echo Connected; sleep 60", "echo Connected; sleep 1; echo Deployed", CONNECTED_DEPLOYED)
    show.wait_to_see("Connected\r\n")
    show.type(STOP)
    time.sleep(2)
    show.type(SWITCH)
    show.finish(0)
    assert "Deployed" in show.seen.partition(NOTICE)[2], show.seen


def test_a_stray_ctrl_s_is_undone_wherever_it_has_got_to_when_the_switch_comes():
    for modes in ["echo", "-echo"]:  # With no echo, it's held as a password's key until Enter.
        for presses in [
            [STOP, SWITCH], [STOP + SWITCH], [SWITCH, STOP], [STOP, START, STOP, SWITCH],
            [STOP, INTERRUPT, START, SWITCH], [INTERRUPT, STOP, SWITCH],
        ]:
            show = start_show(f"stty {modes}; echo A; sleep 60", f'{LATE}; echo A; {ASK}; echo "<$s>"; echo B')
            show.wait_to_see("A\r\n")
            for keys in presses:
                show.type(keys)
                show.read()
            show.let_go()
            show.wait_to_see("Site: ")
            show.type("blog\r")
            show.finish(0)
            assert "<blog>" in show.seen, (presses, show.seen)


def test_ctrl_c_undoes_a_stray_ctrl_s_for_a_late_stand_in_as_it_does_for_the_live_command():
    show = start_show(serve("exit 0"), f"{LATE}; {serve('exit 0')}", ["Serving"], "rehearse")
    show.wait_to_see("Serving\r\n")
    show.type(STOP + INTERRUPT)
    show.wait_for_log("live exited")
    show.let_go()
    show.finish(0)


def test_a_stand_in_that_reads_ctrl_s_as_a_key_gets_no_ctrl_q():
    show = start_show("echo A; sleep 60", 'stty -ixon; echo A; read s; echo "$s" > got; echo; echo B')
    show.wait_for_log("stand-in reached 1")
    show.type(STOP + SWITCH)
    show.wait_to_see(NOTICE)
    show.type("\r")
    show.finish(0)
    assert show.file("got") == STOP + "\n"


def test_ctrl_s_after_the_switch_pauses_the_stand_in():
    for key in [START, SWITCH]:
        show = start_show("sleep 60", f"{LATE}; echo B")
        show.wait_for_log("show started")
        show.type(SWITCH + STOP)
        show.wait_to_see(NOTICE)
        show.wait_for_log("live was stopped")
        show.let_go()
        time.sleep(0.3)
        assert "stand-in reached" not in show.file("speaker.log")
        show.type(key)
        show.finish(0)


def test_tapping_through_a_rehearsed_step_does_not_make_it_prompt_an_offer():
    step = "echo Connected; sleep 4; echo; echo Deployed"
    rehearsals = {key: start_show(step, step, CONNECTED_DEPLOYED, "rehearse") for key in "\r "}
    for _ in range(7):
        time.sleep(0.5)
        for key, rehearsal in rehearsals.items():
            rehearsal.type(key)
    shows = []
    for rehearsal in rehearsals.values():
        rehearsal.finish(0)
        assert 3500 < rehearsal.saved_pauses()[1] < 5000, rehearsal.seen
        shows.append(start_show(step, step, CONNECTED_DEPLOYED, pauses=rehearsal.saved_pauses()))
    for show in shows:
        show.finish(0)
        assert "OFFER" not in show.file("speaker.log")


# Each key that a terminal treats in its own way, and a few that it doesn't.
KEYS = [*"ab _.é\t\r\n\x7f\x7f\x00\x01\x03\x04\x08\x11\x12\x13\x15\x16\x17\x1a", "\x1b[A"]
MODES = "-echo echonl -icanon -isig -iexten -ixon -icrnl -onlcr -opost -echoctl -echoe -echok " \
    "-echoke noflsh".split()


def test_no_key_ends_a_rehearsed_pause_whatever_the_terminal_makes_of_it():
    draw = random.Random(1)
    runs = []
    for count in range(32):
        modes = " ".join(["echo"] + draw.sample(MODES, count % 4))
        live = f"stty {modes}; trap '' INT TSTP; echo A; {LATE}; echo; echo B"
        presses = ["".join(draw.choices(KEYS, k=draw.choice([1, 1, 4]))) for _ in range(30)]
        runs.append((start_show(live, "echo A; echo B", command="rehearse"), modes, presses + [START * 2]))
    for show, _, _ in runs:
        show.wait_to_see("A")
        show.wait_for_log("stand-in exited")
    start = time.monotonic()
    time.sleep(0.3)
    for at in range(31):
        for show, _, presses in runs:
            show.type(presses[at])
        time.sleep(0.05)
    time.sleep(0.3)
    quiet_ms = int((time.monotonic() - start) * 1000)
    for show, _, _ in runs:
        show.let_go()
    for show, modes, presses in runs:
        show.finish(0)
        assert show.saved_pauses()[1] >= quiet_ms, (show.saved_pauses(), modes, presses, show.seen)


def test_a_commands_own_echoing_ends_a_rehearsed_pause():
    for modes in ["echo", "-echo"]:
        live = f"stty {modes}; echo A; head -n 1; {LATE}; echo B"
        show = start_show(live, "echo A; echo B", command="rehearse")
        show.wait_to_see("A\r\n")
        start = time.monotonic()
        time.sleep(0.5)
        show.type("x\r")
        time.sleep(0.5)
        whole_ms = (time.monotonic() - start) * 1000
        show.let_go()
        show.finish(0)
        assert show.saved_pauses()[1] < whole_ms, show.seen


def test_typing_a_line_that_reads_like_a_milestone_repeats_no_section():
    start = "echo Commit message:; read m; echo Committed; echo Built"
    show = start_show(
        f"{start}; sleep 60", f"{start}; echo Deploy finished", ["Committed", "Built", "Deploy *"])
    show.wait_to_see("Commit message:\r\n")
    show.type("Deploy the blog\r")
    show.wait_to_see("Built\r\n")
    show.type(SWITCH)
    show.finish(0)
    assert show.seen.count("Committed\r") == show.seen.count("Built\r") == 1, show.seen
    assert "Deploy finished" in show.seen.partition(f'{NOTICE}, after "Built"')[2], show.seen


def test_a_typed_milestone_counts_only_if_each_command_prints_it_back():
    quiet = "echo Built; echo 'Status?'; read s"
    parrot = f'{quiet}; echo "$s"'
    for live, stand_in, code in [(quiet, quiet, 1), (parrot, quiet, 1), (parrot, parrot, 0)]:
        show = start_show(live, stand_in, ["Built", "Done"], "rehearse")
        show.wait_to_see("Status?\r\n")
        show.type("Done\r")
        show.finish(code)


HANG_WITH_NO_ECHO = "echo Connected; stty -echo; printf Uploading...; sleep 60"


def test_a_one_key_answer_needs_no_enter_after_a_hang_with_no_echo():
    show = start_show(
        HANG_WITH_NO_ECHO,
        "echo Connected; stty -icanon; printf 'Publish? '; head -c 1 >&2; echo; echo Deployed", CONNECTED_DEPLOYED)
    show.wait_to_see("Uploading...")
    show.type(SWITCH)
    show.wait_to_see("Publish? ")
    show.type("y")
    show.finish(0)
    assert "Deployed" in show.seen.partition(NOTICE)[2], show.seen


def test_each_hidden_key_reaches_a_stand_in_once_it_reads_single_keys():
    for noise in ["", "while :; do printf . >&2; sleep 0.02; done &"]:
        for modes in ["-icanon", "-icanon -echo"]:
            for steps in [("go", SWITCH, "Q"), (SWITCH, "Q", "go"), ("Q", "go")]:
                show = start_show(
                    HANG_WITH_NO_ECHO,
                    f"{noise} echo Connected; {LATE}; stty {modes}; head -c 1 > one; head -c 1 > two; "
                    "echo Deployed", CONNECTED_DEPLOYED)
                show.wait_to_see("Uploading...")
                for step in steps:
                    show.let_go() if step == "go" else show.type(step)
                    time.sleep(0.1)
                show.wait_until(lambda: show.file("one") == "Q")
                show.type("Z")
                show.wait_until(lambda: show.file("two") == "Z")
                if SWITCH not in steps:
                    show.type(SWITCH)
                show.finish(0)
                assert not set("QZ") & set(show.seen), show.seen


run_tests(globals())
