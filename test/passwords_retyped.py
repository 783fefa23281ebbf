#!/usr/bin/env python3
"""Mistypes passwords at a real terminal, and checks which answers the stand-in gets."""
import random, time
from stage import ASK, INTERRUPT, LATE, NOTICE, SWITCH, run_at_once, run_tests, start_show

ONCE = "stty -echo; printf 'Password: '; read p; stty echo; echo"
UNTIL_RIGHT = f'until test "$p" = hunter2; do {ONCE}; done'
READ_AND_SAVE = 'read p; echo "$p" >> got'


def expect_no_password(show):
    assert "hunter" not in show.seen + show.file("speaker.log"), show.seen


def mistype(show):
    show.wait_to_see("Password: ")
    show.type("hunter3\r")
    show.wait_until(lambda: show.seen.count("Password: ") == 2)


def answer_the_stand_in(show):
    show.wait_until(lambda: "Site: " in show.seen.partition(NOTICE)[2])
    show.type("blog\r")


def test_a_retry_only_reaches_a_stand_in_that_asks_again():
    for ask, got in [(ONCE, ["hunter3"]), (UNTIL_RIGHT, ["hunter3", "hunter2"])]:
        for start in ["true", LATE]:
            for then in ["true", ASK]:
                show = start_show(
                    f"{UNTIL_RIGHT}; echo A; {then}; sleep 60",
                    f'{start}; {ask.replace("read p", READ_AND_SAVE)}; echo A; {ASK}; '
                    'echo "sending $s"; echo B')
                mistype(show)
                show.type("hunter2\r")
                show.wait_for_log("live reached 1")
                if then == ASK:
                    show.wait_to_see("Site: ")
                    show.type("blog\r")
                show.type(SWITCH)
                show.read()
                show.let_go()
                if then != ASK:
                    answer_the_stand_in(show)
                show.finish(0)
                assert "sending blog" in show.seen and show.file("got").split() == got, show.seen
                expect_no_password(show)


def test_a_retry_is_one_after_a_switch_though_the_live_command_has_gone():
    for before, after in [("", "hunter2"), (INTERRUPT + "\r", "hunter2"), ("hun" + INTERRUPT, "ter2")]:
        for ask in [ONCE, UNTIL_RIGHT]:
            show = start_show(UNTIL_RIGHT, f'{ask}; echo A; {ASK}; echo "sending $s"; echo B')
            mistype(show)
            show.type(before)
            show.read()
            show.type(f"{SWITCH}{after}\r")
            answer_the_stand_in(show)
            show.finish(0)
            assert "sending blog" in show.seen, show.seen
            expect_no_password(show)


def answer_in_turn(live, stand_in, answers, got, start):
    show = start_show(f"{live.replace('read ', 'echo >> asked; read ')}; touch go; sleep 60",
                      f"{start}; {stand_in.replace('read p', READ_AND_SAVE)}; echo; echo B")
    for count, keys in enumerate(answers, 1):
        show.wait_until(lambda: len(show.file("asked")) >= count)
        time.sleep(0.2)
        show.type(keys)
    show.wait_for_log("stand-in exited")
    show.type(SWITCH)
    show.finish(0)
    assert show.file("got").splitlines() == got, show.file("got")


def test_only_the_same_words_with_nothing_between_make_a_retry():
    code, site = ONCE.replace("Password", "Code"), ASK.replace("read s", "read p")
    run_at_once(answer_in_turn, [(*case, start) for start in ["true", LATE] for case in [
        (f"{ONCE}; {code}", f"{ONCE}; {site}", ["1\r", "2\r"], ["1", "2"]),
        (f"{site}; {site}", f"{site}; {code}", ["1\r", "2\r"], ["1", "2"]),
        (f"{ONCE}; echo A; {ONCE}", f"{ONCE}; echo A; {code}", ["1\r", "2\r"], ["1", "2"]),
        (f"{ONCE}; {site}; {ONCE}", f"{ONCE}; {site}; {code}", ["1\r", "2\r", "3\r"], ["1", "2", "3"]),
        # Each of these stand-ins goes on, and has no use for the second answer.
        (f"{ONCE}; {ONCE}; echo A; {ONCE}", f"{ONCE}; echo A; {ONCE}", ["1\r", "2\r", "3\r"], ["1", "3"]),
        (f"{ONCE}; {ONCE}; {code}", f"{ONCE}; {site}", ["1\r", "2\r", "3\r"], ["1", "3"]),
        (f"{ONCE}; {ONCE}; {site}", f"{ONCE}; {site}", ["1\r", "2\r3\r"], ["1", "3"]),
        # And these have asked in the same words before.
        *[(f"{ONCE}; {between}; {site}; {ONCE}; {ONCE}; {site}",
           f"{ONCE}; {between}; {site}; {ONCE}; {again}; {site}",
           [f"{n}\r" for n in "12345"], list(got))
          for between in ["true", "echo A"] for again, got in [(ONCE, "12345"), ("true", "1235")]],
    ]])


# Ways to ask for a password.
PROMPTS = [
    ONCE,
    "stty -echo; printf 'Password: '; read p; stty echo",
    "stty -echo; printf 'Type the password '; read p; stty echo; echo",
    "stty -echo; printf 'PIN: '; read p; stty echo",
    "stty -echo; echo 'Your password?'; read p; stty echo",
    "stty -echo; printf 'Password: ' >&2; read p; stty echo; echo",
    "stty -echo -icanon; printf '\\033[1mPassphrase:\\033[m '; read p; stty echo icanon; echo",
    "stty -echo; printf '\\r\\033[KPassword: '; read p; stty echo",
]
WITH_ECHO = "printf 'Password: '; read p"
REFUSALS = ["true", "echo Sorry", "printf 'Checking... '; sleep 0.5; echo no"]

# What comes after the password, up to a question that mentions "Site".
SEQUELS = [
    ASK,
    f"echo; echo A; {ASK}",
    f"printf 'Checking... '; sleep 0.5; echo yes; {ASK}",
    "echo; echo 'Site?'; read s",
    "echo; printf 'Site name '; read s",
    "stty -echo; printf 'Site Password: '; read s; stty echo",
]


def log_in(prompt, refusal, tries):
    return f"for n in $(seq {tries}); do {prompt}; test $n = {tries} || {{ {refusal}; }}; done"


def retype(live_prompt, prompt, refusal, sequel, live_tries, tries, start, switch):
    """The stand-in starts, and I ask for the switch, after so many halves of a password."""
    live = log_in(live_prompt.replace("read p", "echo > asked$n; read p"), refusal, live_tries)
    show = start_show(
        f"{live}; {sequel}; sleep 60",
        f'{LATE}; {log_in(prompt.replace("read p", READ_AND_SAVE), refusal, tries)}; {sequel}; '
        'echo "$s" >> got; echo; echo B')
    halves = [keys for n in range(live_tries) for keys in ["hunter", f"{n}\r"]]
    for at, keys in enumerate(halves + ["blog\r", ""]):
        if at == start:
            show.let_go()
        if keys == "hunter":
            show.wait_until(lambda: show.file(f"asked{at // 2 + 1}"))
        if keys == "blog\r" and (switch >= at or start <= at):
            show.wait_to_see("Site")
        time.sleep(0.2)
        show.type(SWITCH + keys if at == switch else keys)
    show.finish(0)
    assert show.file("got").split() == [f"hunter{n}" for n in range(tries)] + ["blog"], show.file("got")
    expect_no_password(show)


def test_each_of_the_stand_ins_questions_gets_its_own_answer_however_often_i_retype():
    draw = random.Random(1)
    cases = []
    for _ in range(64):
        live_prompt, live_tries = draw.choice(PROMPTS), draw.randint(2, 3)
        cases.append((
            live_prompt, draw.choice([live_prompt, draw.choice(PROMPTS + [WITH_ECHO])]),
            draw.choice(REFUSALS), draw.choice(SEQUELS), live_tries, draw.randint(1, live_tries),
            draw.randint(0, 2 * live_tries + 1), 2 * live_tries + draw.randint(-2, 1)))
    run_at_once(retype, cases)


def test_after_a_switch_my_next_answer_is_the_retry_whatever_the_stand_in_is_asking():
    show = start_show(
        f"while :; do {ONCE}; done", f'{ONCE}; echo A; {ASK}; echo "sending $s"; echo B', offer_after=0.5)
    mistype(show)
    show.type(SWITCH)
    show.wait_until(lambda: "Site: " in show.seen.partition(NOTICE)[2])
    show.type("shop\r")
    time.sleep(1)
    show.read()
    assert show.seen.endswith("Site: ") and show.process.poll() is None, show.seen
    show.type("blog\r")
    show.finish(0)
    assert "sending blog\r\nB\r\n" in show.seen and "shop" not in show.seen, show.seen
    expect_no_password(show)


run_tests(globals())
