#!/usr/bin/env python3
"""Plays a speaker at a real terminal, with the built program, $PROGRAM, and real commands."""
import os, signal, time
from stage import ASK, INTERRUPT, LATE, NOTICE, QUIT, SWITCH, run_tests, start_show


def is_running(pid):
    return os.path.exists(f"/proc/{int(pid)}")


def test_a_stall_is_offered_and_switched():
    show = start_show(
        'echo A; read x; echo "real $x"; echo private >&2; setsid sleep 60 & echo $! > pid; wait',
        'echo early; echo A; read x; echo "canned $x"; read y; echo "then $y"; echo B')
    show.wait_to_see("A\r\n")
    show.type("onx\x7fe\r")
    show.wait_until(lambda: show.file("pid") and "Ctrl-T to switch" in show.seen.partition("real one")[2])
    assert "canned" not in show.seen
    show.type(SWITCH)
    show.wait_to_see("canned one")
    show.wait_until(lambda: not is_running(show.file("pid")))
    show.type("two\r")
    show.finish(0)
    assert show.seen.index(NOTICE) < show.seen.index("canned one") < show.seen.index("then two")
    assert "early" not in show.seen and "private" not in show.seen


def test_typing_ahead_does_not_hide_a_slow_stand_ins_milestone():
    show = start_show("echo A; sleep 60", "until test -e go; do sleep 0.05; done; echo A; read x; echo B")
    show.wait_to_see("A\r\n")
    show.type("ye" + SWITCH)
    show.wait_for_log("waiting for the stand-in")
    assert NOTICE not in show.seen
    show.let_go()
    show.wait_to_see(NOTICE)
    show.type("s\r")
    show.finish(0)


def test_a_milestone_counts_if_typing_breaks_into_its_line():
    slow = f"printf 'Building... '; echo begun >&2; {LATE}; echo done"
    fast = "echo Building... done"
    for live, stand_in, shown, keys in [
        (f"{fast}; {ASK}", f"{slow}; {ASK}", "Site: ", "blog\r"),
        (slow, fast, "Building... ", "\r"),
    ]:
        show = start_show(f"{live}; sleep 60", f"{stand_in}; echo copying; echo B", ["Building... done", "B"])
        show.wait_for_log("begun")
        show.wait_to_see(shown)
        show.type(keys)
        show.wait_to_see(f"{shown}{keys}\n")
        show.let_go()
        show.wait_for_log("live reached 1")
        show.type(SWITCH)
        show.finish(0)
        assert "copying" in show.seen.partition(f'{NOTICE}, after "Building... done"')[2], show.seen


def test_a_line_that_starts_like_earlier_typing_is_no_milestone():
    for ask, keys, lines, milestone in [
        ("echo ready", "run", "echo unhealthy; echo unhealthy", "healthy"),
        ("stty -echo -icanon; printf ready; head -c 1 >&2", "1", "echo; echo 10 failed", "0 failed"),
    ]:
        show = start_show(
            f"{ask}; {LATE}; {lines}; echo stuck; sleep 60",
            f"echo {milestone}; echo B", [milestone, "B"])
        show.wait_to_see("ready")
        show.type(keys)
        show.wait_until(lambda: keys in show.seen or f"live: {keys}" in show.file("speaker.log"))
        show.let_go()
        show.wait_to_see("stuck")
        show.type(SWITCH)
        show.finish(0)
        assert f"{NOTICE}, from the start" in show.seen, show.seen


def test_a_slow_stand_in_does_not_echo_a_password():
    show = start_show(
        "stty -echo; echo Password; read x; stty echo; echo Checking; sleep 60",
        'until test -e go; do sleep 0.05; done; read x; echo "$x" > got; '
        "echo Name; read y; stty -echo; echo Again; read z; echo B")
    show.wait_to_see("Password")
    show.type("hunter2\r")
    show.wait_to_see("Checking")
    # The offer comes a second later, by when the stand-in's echo is on again.
    show.wait_until(lambda: "Ctrl-T to switch" in show.seen.partition("Checking")[2])
    show.let_go()
    show.type(SWITCH)
    show.wait_to_see("Name")
    show.type("visible\r")
    show.wait_to_see("Again")
    show.type("hunter2\r")
    show.finish(0)
    assert show.file("got") == "hunter2\n"
    assert "hunter2" not in show.seen and "visible" in show.seen, show.seen


SECRETS = ["QZQZ", "XWXW"]
LOG_IN = "stty -echo; printf 'Password: '; read p; stty echo; echo; echo Checking; sleep 60"
SAVE_AND_ASK_NAME = 'echo "$p $c" > got; printf "Name: "; read n; echo; echo B'

# Ways for a stand-in to ask for a password, and then for a code that the live command never gets to.
TWO_SECRETS = [
    "stty -echo; touch asked; printf 'Password: '; read p; printf 'Code: '; read c; stty echo",
    "stty -echo; touch asked; read p; printf 'Code: '; read c; stty echo",
    "printf 'Password: '; touch asked; read p; stty -echo; printf 'Code: '; read c; stty echo",
    "m=$(stty -g); stty -echo; touch asked; read p; stty $m; "
    "stty -echo; printf 'Code: '; read c; stty $m",
]


def finish_without_secrets(show, got):
    show.wait_to_see("Name: ")
    show.type("visible\r")
    show.finish(0)
    assert show.file("got").split() == got, show.file("got")
    assert not set("".join(SECRETS)) & set(show.seen) and "visible" in show.seen, show.seen


def test_two_secrets_stay_hidden_whenever_the_stand_in_turns_its_echo_off():
    password, code = SECRETS
    for ask in TWO_SECRETS:
        for early_keys in [0, 2, 4]:
            show = start_show(LOG_IN, f"until test -e go; do :; done; {ask}; {SAVE_AND_ASK_NAME}")
            show.wait_to_see("Password: ")
            show.type(password[:early_keys])
            show.read()
            show.let_go()
            show.wait_until(lambda: show.has("asked"))
            show.type(password[early_keys:] + "\r")
            show.wait_to_see("Checking")
            show.type(SWITCH)
            show.wait_to_see("Code: ")
            time.sleep(0.2)  # An echo that's wrongly turned back on is on by now.
            show.type(code + "\r")
            finish_without_secrets(show, SECRETS)


def test_two_secrets_stay_hidden_if_the_stand_in_turns_its_echo_on_amid_them():
    password, code = SECRETS
    live = "stty -echo; printf 'Password: '; read p; printf 'Code: '; read c; echo Checking; sleep 60"
    for early_keys in [0, 2, 4]:
        show = start_show(live, f"stty -echo; read p; {LATE}; stty echo; echo on >&2; read c; {SAVE_AND_ASK_NAME}")
        show.wait_to_see("Password: ")
        show.type(password + "\r")
        show.wait_to_see("Code: ")
        show.type(code[:early_keys])
        time.sleep(0.3)  # Nothing can hide a key that's on its way in just as the echo comes on.
        show.let_go()
        show.wait_for_log("stand-in: on")
        show.type(code[early_keys:] + "\r")
        show.wait_to_see("Checking")
        show.type(SWITCH)
        finish_without_secrets(show, SECRETS)


def test_a_stand_in_that_is_never_quiet_gets_its_echo_back_at_an_open_answer():
    show = start_show(
        LOG_IN.replace("sleep 60", "sleep 2; printf 'Name: '; read n; echo Thanks; sleep 60"),
        f"while :; do printf . >&2; sleep 0.02; done & read p; {SAVE_AND_ASK_NAME}")
    show.wait_to_see("Password: ")
    show.type(SECRETS[0] + "\r")
    show.wait_until(lambda: show.file("got") and "Name: " in show.seen)
    show.type("visible\r")
    show.wait_to_see("Thanks")
    show.type(SWITCH)
    show.finish(0)
    assert SECRETS[0] not in show.seen and "visible" in show.seen.partition(NOTICE)[2], show.seen


def test_a_password_stays_hidden_if_the_live_command_goes_while_asking_for_it():
    password = SECRETS[0]
    live = "printf 'Password: '; stty -echo; until test -e crash; do sleep 0.05; done; exit 1"
    for crashes in [False, True]:
        for early_keys in [0, 2]:
            show = start_show(live, f"{LATE}; read p; {SAVE_AND_ASK_NAME}")
            show.wait_until(lambda: "Ctrl-T to switch" in show.seen.partition("Password: ")[2])
            show.type(password[:early_keys])
            if crashes:
                show.let_go("crash")
                show.wait_for_log("live exited")
            show.type(SWITCH)
            show.wait_to_see(NOTICE)
            time.sleep(0.2)  # So that no muting for the earlier keys hides these.
            show.type(password[early_keys:] + "\r")
            show.wait_until(lambda: "\r\n" in show.seen.partition("live demo")[2])
            show.let_go()
            finish_without_secrets(show, [password])


def test_a_password_stays_hidden_if_ctrl_c_at_its_prompt_is_dropped():
    for trap in ["", "trap '' INT; "]:
        show = start_show(trap + LOG_IN, f"read p; {SAVE_AND_ASK_NAME}")
        show.wait_to_see("Password: ")
        show.type(INTERRUPT)
        time.sleep(0.2)  # If that kills the live command, it has by now.
        show.type("\r" + SWITCH)
        show.wait_to_see(NOTICE)
        show.type(SECRETS[0] + "\r")
        finish_without_secrets(show, SECRETS[:1])


def test_typing_shows_again_if_the_live_command_goes_with_its_echo_off_after_a_password():
    for ending, note in [("exit 1", "live exited"), ("echo sent >&2; sleep 60", "live: sent")]:
        show = start_show(f"stty -echo; printf 'Password: '; read p; {ending}", f"read p; {SAVE_AND_ASK_NAME}")
        show.wait_to_see("Password: ")
        show.type(SECRETS[0] + "\r")
        show.wait_for_log(note)
        show.type(SWITCH)
        finish_without_secrets(show, SECRETS[:1])


def test_a_prompt_that_reads_single_keys_is_a_password_if_it_says_so():
    for prompt, is_secret in [("Password: ", True), ("Your passphrase: ", True), ("Site: ", False)]:
        live = LOG_IN.replace("-echo", "-echo -icanon").replace("Password: ", prompt)
        show = start_show(live, "read p; echo; echo B")
        show.wait_to_see(prompt)
        show.type(SECRETS[0] + "\r")
        show.wait_for_log("stand-in exited")
        show.type(SWITCH)
        show.finish(0)
        assert (SECRETS[0] in show.seen) != is_secret, show.seen


def test_a_password_stays_hidden_if_its_prompt_moves_the_cursor_to_draw_stars():
    show = start_show(
        r"stty -echo -icanon; printf 'Password: \r\033[10C'; "
        "for n in 1 2 3 4; do head -c 1 > /dev/null; printf '*'; done; read p; echo; echo Checking",
        f"read p; {SAVE_AND_ASK_NAME}")
    show.wait_to_see("Password: ")
    for count, key in enumerate(SECRETS[0], 1):
        show.type(key)
        show.wait_until(lambda: show.seen.count("*") == count)
    show.type("\r")
    show.wait_to_see("Checking")
    show.type(SWITCH)
    finish_without_secrets(show, SECRETS[:1])


def test_a_stand_in_that_reads_single_keys_does_not_echo_a_password():
    show = start_show(LOG_IN, f"stty -icanon; echo ready >&2; read p; {SAVE_AND_ASK_NAME}")
    show.wait_for_log("stand-in: ready")
    show.wait_to_see("Password: ")
    show.type(SECRETS[0] + "\r")
    show.wait_to_see("Checking")
    show.type(SWITCH)
    finish_without_secrets(show, SECRETS[:1])


def answer_before_the_stand_in_asks(stand_in):
    show = start_show(
        f"echo Connected; {ASK}; sleep 0.2; touch go; sleep 60", stand_in, ["Connected", "Deployed"])
    show.wait_to_see("Site: ")
    show.type("blog\r")
    show.wait_for_log("stand-in exited")
    show.type(SWITCH)
    return show


def test_a_milestone_counts_straight_after_a_late_question():
    for start in [f"echo Connected; {LATE}", f"{LATE}; echo Connected"]:
        show = answer_before_the_stand_in_asks(f"{start}; {ASK}; echo Deployed")
        show.finish(0)
        after = show.seen.partition(f'{NOTICE}, after "Connected"')[2]
        assert "Deployed" in after and "Connected" not in after, show.seen


def test_a_line_that_only_ends_in_a_milestone_does_not_count_after_a_late_question():
    show = answer_before_the_stand_in_asks(f"echo Connected; {LATE}; {ASK}; echo Not Deployed")
    show.wait_to_see("no stand-in")
    show.type(QUIT)
    show.finish(1)
    assert NOTICE not in show.seen


def test_a_stand_in_that_asked_late_goes_on_from_the_matching_place():
    show = start_show(
        f"echo Connected; {ASK}; echo Created; sleep 60",
        f"echo Connected; {LATE}; {ASK}; echo Created; echo uploading; "
        "printf 'Publish? '; read a; echo publishing; echo Deployed",
        ["Connected", "Created", "Deployed"])
    show.wait_to_see("Site: ")
    show.type("blog\r")
    show.wait_to_see("Created")
    show.type(SWITCH)
    show.wait_to_see("switching soon")
    show.let_go()
    show.wait_to_see("Publish? ")
    show.type("y\r")
    show.finish(0)
    after = show.seen.partition(f'{NOTICE}, after "Created"')[2]
    assert "uploading\r\nPublish? y\r\npublishing\r\nDeployed" in after.replace("\r\r", "\r"), after
    assert "Site: " not in after and "Created" not in after, after


def test_a_milestone_counts_straight_after_a_password():
    show = start_show(
        "echo Connected; stty -echo; printf 'Password: '; read p; stty echo; echo; sleep 60",
        "echo Connected; printf 'Password: '; echo asked >&2; read p; echo Deployed",
        ["Connected", "Deployed"])
    show.wait_to_see("Password: ")
    show.wait_for_log("stand-in: asked")
    show.type("hunter2\r")
    show.wait_for_log("stand-in exited")
    show.type(SWITCH)
    show.finish(0)
    assert "Deployed" in show.seen.partition(NOTICE)[2]
    assert "hunter2" not in show.seen + show.file("speaker.log")


def test_a_milestone_counts_straight_after_a_question_that_one_key_answers():
    ask = "stty -icanon; printf 'Go on? '; head -c 1 > /dev/null; echo A"
    show = start_show(f"{ask}; sleep 0.2; touch go; sleep 60", f"{LATE}; {ask}; echo B")
    show.wait_to_see("Go on? ")
    show.type("y")
    show.wait_for_log("stand-in exited")
    show.type(SWITCH)
    show.finish(0)
    after = show.seen.partition(f'{NOTICE}, after "A"')[2]
    assert "B\r" in after and "Go on?" not in after, show.seen


def test_ctrl_c_and_the_window_size_reach_both_commands():
    command = 'trap "stty size >&2; echo B; exit" INT; trap "echo resized >&2" WINCH; echo A; ' \
        "while :; do sleep 0.05; done"
    show = start_show(command.replace("exit", "read x; exit 0"), command)
    show.wait_to_see("A\r\n")
    show.wait_for_log("stand-in reached 1")
    show.resize(30, 100)
    show.wait_for_log("live: resized")
    show.wait_for_log("stand-in: resized")
    show.type(INTERRUPT)
    show.wait_for_log("live: 30 100")
    show.wait_for_log("stand-in: 29 100")
    show.type("\r")
    show.finish(0)


# Like the README's "sh live.sh", this is a program that the command's shell line starts.
TIDY = """sh -c '
trap "sleep 0.2; echo tidied >&2; echo; echo B; exit 0" INT TERM
echo A; while :; do sleep 0.05; done'"""


def start_both(live, stand_in):
    show = start_show(live, stand_in)
    show.wait_for_log("live reached 1")
    show.wait_for_log("stand-in reached 1")
    return show


def test_a_program_that_handles_ctrl_c_can_complete():
    show = start_both(TIDY, TIDY)
    show.type(INTERRUPT)
    show.finish(0)


def test_the_program_decides_what_a_signal_does_however_its_line_is_written():
    for line in ["{}", "exec {}", "cd . && MODE=live {}", "{}; true", "({}) # a comment"]:
        show = start_both(line.format(TIDY), TIDY)
        show.type(INTERRUPT)
        show.finish(0)

        show = start_both(line.format(TIDY), "echo A; read x; echo B")
        show.type(SWITCH)
        show.wait_for_log("live was stopped")
        show.type("\r")
        show.finish(0)
        assert "live: tidied" in show.file("speaker.log"), line


def test_a_signal_that_is_not_handled_ends_the_whole_line():
    for wait in ["sleep 60", "read x", "sleep 60 & wait", "x=$(sleep 60)"]:
        for key in [INTERRUPT, QUIT]:
            command = f"echo A; {wait}; echo on > went"
            show = start_both(command, command)
            time.sleep(0.1)  # So that each is in its wait.
            show.type(key)
            if key == INTERRUPT:
                show.wait_for_log("stopped short")
                show.type(SWITCH + INTERRUPT)
            show.finish(1)
            assert not show.file("went"), wait


def test_errors_are_logged_while_the_commands_are_stopped():
    show = start_both(TIDY, "echo A; echo B")
    show.type(SWITCH)
    show.finish(0)
    assert "live: tidied" in show.file("speaker.log")


def test_the_last_errors_are_logged_however_it_ends():
    for ending, code in [(QUIT, 1), (signal.SIGTERM, -15), (signal.SIGHUP, -1), ("\r", 0)]:
        show = start_both("echo A; read x; echo tidied >&2; echo B" if code == 0 else TIDY, TIDY)
        show.type(ending) if code >= 0 else show.process.send_signal(ending)
        show.finish(code)
        assert show.file("speaker.log").count("tidied") == 2 and "tidied" not in show.seen, ending


def test_no_process_is_left_however_it_ends():
    for ending in [QUIT, signal.SIGTERM, signal.SIGHUP]:
        command = "trap '' TERM HUP; sleep 60 & echo $! > {}; wait"
        show = start_show(command.format("one"), command.format("two"))
        show.wait_until(lambda: show.file("one") and show.file("two"))
        show.wait_for_log("show started")
        show.type(QUIT) if ending == QUIT else show.process.send_signal(ending)
        show.finish(1 if ending == QUIT else -ending)
        assert not is_running(show.file("one")) and not is_running(show.file("two"))


run_tests(globals())
