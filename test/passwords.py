#!/usr/bin/env python3
"""Types passwords at a real terminal, and checks that none shows."""
import time
from stage import INTERRUPT, LATE, NOTICE, SWITCH, run_tests, start_show


# --- Keeping a password off the screen ---

SECRETS = ["QZQZ", "XWXW"]
LOG_IN = "stty -echo; printf 'Password: '; read p; stty echo; echo; echo Checking; sleep 60"
SAVE_AND_ASK_NAME = 'echo "$p $c" > got; printf "Name: "; read n; echo; echo B'

# Ways for a stand-in to ask for a password, and then for a code that the live command never gets to.
TWO_SECRETS = [
    "stty -echo; touch asked; printf 'Password: '; read p; printf 'Code: '; read c; stty echo",
    "stty -echo; touch asked; read p; printf 'Code: '; read c; stty echo",
    "printf 'Password: '; touch asked; read p; stty -echo; printf 'Code: '; read c; stty echo",
    "m=$(stty -g); stty -echo; touch asked; read p; stty $m; "
    "stty -echo; printf 'Code: '; read c; stty $m",
]


def finish_without_secrets(show, got):
    show.wait_to_see("Name: ")
    show.type("visible\r")
    show.finish(0)
    assert show.file("got").split() == got, show.file("got")
    assert not set("".join(SECRETS)) & set(show.seen) and "visible" in show.seen, show.seen


def test_a_slow_stand_in_does_not_echo_a_password():
    show = start_show(
        "stty -echo; echo Password; read x; stty echo; echo Checking; sleep 60",
        'until test -e go; do sleep 0.05; done; read x; echo "$x" > got; '
        "echo Name; read y; stty -echo; echo Again; read z; echo B")
    show.wait_to_see("Password")
    show.type("hunter2\r")
    show.wait_to_see("Checking")
    # The offer comes a second later, by when the stand-in's echo is on again.
    show.wait_until(lambda: "Ctrl-T to switch" in show.seen.partition("Checking")[2])
    show.let_go()
    show.type(SWITCH)
    show.wait_to_see("Name")
    show.type("visible\r")
    show.wait_to_see("Again")
    show.type("hunter2\r")
    show.finish(0)
    assert show.file("got") == "hunter2\n"
    assert "hunter2" not in show.seen and "visible" in show.seen, show.seen


def test_two_secrets_stay_hidden_whenever_the_stand_in_turns_its_echo_off():
    password, code = SECRETS
    for ask in TWO_SECRETS:
        for early_keys in [0, 2, 4]:
            show = start_show(LOG_IN, f"until test -e go; do :; done; {ask}; {SAVE_AND_ASK_NAME}")
            show.wait_to_see("Password: ")
            show.type(password[:early_keys])
            show.read()
            show.let_go()
            show.wait_until(lambda: show.has("asked"))
            show.type(password[early_keys:] + "\r")
            show.wait_to_see("Checking")
            show.type(SWITCH)
            show.wait_to_see("Code: ")
            time.sleep(0.2)  # An echo that's wrongly turned back on is on by now.
            show.type(code + "\r")
            finish_without_secrets(show, SECRETS)


def test_two_secrets_stay_hidden_if_the_stand_in_turns_its_echo_on_amid_them():
    password, code = SECRETS
    live = "stty -echo; printf 'Password: '; read p; printf 'Code: '; read c; echo Checking; sleep 60"
    for early_keys in [0, 2, 4]:
        show = start_show(
            live, f"stty -echo; read p; {LATE}; stty echo; echo on >&2; read c; {SAVE_AND_ASK_NAME}")
        show.wait_to_see("Password: ")
        show.type(password + "\r")
        show.wait_to_see("Code: ")
        show.type(code[:early_keys])
        time.sleep(0.3)  # Nothing can hide a key that's on its way in just as the echo comes on.
        show.let_go()
        show.wait_for_log("stand-in: on")
        show.type(code[early_keys:] + "\r")
        show.wait_to_see("Checking")
        show.type(SWITCH)
        finish_without_secrets(show, SECRETS)


def test_a_stand_in_that_is_never_quiet_gets_its_echo_back_at_an_open_answer():
    show = start_show(
        LOG_IN.replace("sleep 60", "sleep 2; printf 'Name: '; read n; echo Thanks; sleep 60"),
        f"while :; do printf . >&2; sleep 0.02; done & read p; {SAVE_AND_ASK_NAME}")
    show.wait_to_see("Password: ")
    show.type(SECRETS[0] + "\r")
    show.wait_until(lambda: show.file("got") and "Name: " in show.seen)
    show.type("visible\r")
    show.wait_to_see("Thanks")
    show.type(SWITCH)
    show.finish(0)
    assert SECRETS[0] not in show.seen and "visible" in show.seen.partition(NOTICE)[2], show.seen


def test_a_password_stays_hidden_if_the_live_command_goes_while_asking_for_it():
    password = SECRETS[0]
    live = "printf 'Password: '; stty -echo; until test -e crash; do sleep 0.05; done; exit 1"
    for crashes in [False, True]:
        for early_keys in [0, 2]:
            show = start_show(live, f"{LATE}; read p; {SAVE_AND_ASK_NAME}")
            show.wait_until(lambda: "Ctrl-T to switch" in show.seen.partition("Password: ")[2])
            show.type(password[:early_keys])
            if crashes:
                show.let_go("crash")
                show.wait_for_log("live exited")
            show.type(SWITCH)
            show.wait_to_see(NOTICE)
            time.sleep(0.2)  # So that no muting for the earlier keys hides these.
            show.type(password[early_keys:] + "\r")
            show.wait_until(lambda: "\r\n" in show.seen.partition("live demo")[2])
            show.let_go()
            finish_without_secrets(show, [password])


def test_a_password_stays_hidden_if_ctrl_c_at_its_prompt_is_dropped():
    for trap in ["", "trap '' INT; "]:
        show = start_show(trap + LOG_IN, f"read p; {SAVE_AND_ASK_NAME}")
        show.wait_to_see("Password: ")
        show.type(INTERRUPT)
        time.sleep(0.2)  # If that kills the live command, it has by now.
        show.type("\r" + SWITCH)
        show.wait_to_see(NOTICE)
        show.type(SECRETS[0] + "\r")
        finish_without_secrets(show, SECRETS[:1])


def test_typing_shows_again_if_the_live_command_goes_with_its_echo_off_after_a_password():
    for ending, note in [("exit 1", "live exited"), ("echo sent >&2; sleep 60", "live: sent")]:
        show = start_show(
            f"stty -echo; printf 'Password: '; read p; {ending}", f"read p; {SAVE_AND_ASK_NAME}")
        show.wait_to_see("Password: ")
        show.type(SECRETS[0] + "\r")
        show.wait_for_log(note)
        show.type(SWITCH)
        finish_without_secrets(show, SECRETS[:1])


def test_a_prompt_that_reads_single_keys_is_a_password_if_it_says_so():
    for prompt, is_secret in [("Password: ", True), ("Your passphrase: ", True), ("Site: ", False)]:
        live = LOG_IN.replace("-echo", "-echo -icanon").replace("Password: ", prompt)
        show = start_show(live, "read p; echo; echo B")
        show.wait_to_see(prompt)
        show.type(SECRETS[0] + "\r")
        show.wait_for_log("stand-in exited")
        show.type(SWITCH)
        show.finish(0)
        assert (SECRETS[0] in show.seen) != is_secret, show.seen


def test_a_password_stays_hidden_if_its_prompt_moves_the_cursor_to_draw_stars():
    show = start_show(
        r"stty -echo -icanon; printf 'Password: \r\033[10C'; "
        "for n in 1 2 3 4; do head -c 1 > /dev/null; printf '*'; done; read p; echo; echo Checking",
        f"read p; {SAVE_AND_ASK_NAME}")
    show.wait_to_see("Password: ")
    for count, key in enumerate(SECRETS[0], 1):
        show.type(key)
        show.wait_until(lambda: show.seen.count("*") == count)
    show.type("\r")
    show.wait_to_see("Checking")
    show.type(SWITCH)
    finish_without_secrets(show, SECRETS[:1])


def test_a_stand_in_that_reads_single_keys_does_not_echo_a_password():
    show = start_show(LOG_IN, f"stty -icanon; echo ready >&2; read p; {SAVE_AND_ASK_NAME}")
    show.wait_for_log("stand-in: ready")
    show.wait_to_see("Password: ")
    show.type(SECRETS[0] + "\r")
    show.wait_to_see("Checking")
    show.type(SWITCH)
    finish_without_secrets(show, SECRETS[:1])


# --- A hang with the echo off, which passes for a password prompt ---

HANG_WITH_NO_ECHO = "echo Connected; stty -echo; printf Uploading...; sleep 60"


def test_a_one_key_answer_needs_no_enter_after_a_hang_with_no_echo():
    show = start_show(
        HANG_WITH_NO_ECHO,
        "echo Connected; stty -icanon; printf 'Publish? '; head -c 1 >&2; echo; echo Deployed",
        ["Connected", "Deployed"])
    show.wait_to_see("Uploading...")
    show.type(SWITCH)
    show.wait_to_see("Publish? ")
    show.type("y")
    show.finish(0)
    assert "Deployed" in show.seen.partition(NOTICE)[2], show.seen


def test_each_hidden_key_reaches_a_stand_in_once_it_reads_single_keys():
    for noise in ["", "while :; do printf . >&2; sleep 0.02; done &"]:
        for modes in ["-icanon", "-icanon -echo"]:
            for steps in [("go", SWITCH, "Q"), (SWITCH, "Q", "go"), ("Q", "go")]:
                show = start_show(
                    HANG_WITH_NO_ECHO,
                    f"{noise} echo Connected; {LATE}; stty {modes}; head -c 1 > one; head -c 1 > two; "
                    "echo Deployed", ["Connected", "Deployed"])
                show.wait_to_see("Uploading...")
                for step in steps:
                    show.let_go() if step == "go" else show.type(step)
                    time.sleep(0.1)
                show.wait_until(lambda: show.file("one") == "Q")
                show.type("Z")
                show.wait_until(lambda: show.file("two") == "Z")
                if SWITCH not in steps:
                    show.type(SWITCH)
                show.finish(0)
                assert not set("QZ") & set(show.seen), show.seen


run_tests(globals())
