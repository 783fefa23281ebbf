#!/usr/bin/env python3
"""Records real commands at a real terminal, and plays them back."""
import os, time
from stage import INTERRUPT, QUIT, SWITCH, Show, run_tests

RECORDING_NOTICE = "This is a recording"
MILESTONES = ["Connected", "Uploaded", "Deployed"]
HANG = "sleep 60"
ASK_SITE = "touch started; echo Connected; printf 'Site: '; read s"
DEPLOY_SCRIPT = f'{ASK_SITE}; echo "sending $s"; echo Uploaded; ' \
    "printf 'Publish? '; read a; echo publishing; echo Deployed"


class Talk(Show):
    """A demo with no stand-in, whose prompts and recording are read from the screen."""

    def answer(self, prompt, keys):
        self.wait_until(lambda: self.played().endswith(prompt))
        for key in keys:
            self.type(key)
            self.read()

    def played(self):
        """What has been shown since the notice and the label, or all of it if there are none."""
        return self.seen.split("not the live demo", 1)[-1].split("\x1b8", 1)[-1].replace("\r", "")

    def expect_wait(self, text, seconds=0.3):
        self.wait_until(lambda: text in self.played())
        time.sleep(seconds)
        self.read()
        assert self.played() == text and self.process.poll() is None, self.seen


def new_talk(live, milestones=MILESTONES):
    talk = Talk()
    talk.declare(live, milestones)
    return talk


def recorded():
    talk = new_talk(DEPLOY_SCRIPT)
    talk.start("record")
    talk.answer("Site: ", "blog\r")
    talk.answer("Publish? ", "yes\r")
    talk.finish(0)
    os.remove(f"{talk.folder}/started")
    return talk


def test_a_switch_plays_through_the_answer_that_i_gave():
    talk = recorded()
    assert "in 1 rehearsal:" in talk.piped("timings").stdout
    talk.declare(f"{ASK_SITE}; {HANG}", MILESTONES)
    talk.start("show")
    talk.answer("Site: ", "shop\r" + SWITCH)
    talk.wait_to_see(RECORDING_NOTICE)
    talk.expect_wait("Site: blog\nsending blog\nUploaded\nPublish? ", 3)
    talk.type("\r")
    talk.finish(0)
    assert "Publish? yes\npublishing\nDeployed\n" in talk.played(), talk.seen


def test_play_shows_a_recorded_key_for_each_of_mine():
    talk = recorded()
    talk.start("play")
    talk.answer("Site: ", "xq")
    talk.expect_wait("Connected\nSite: bl")
    talk.type("zzzzz")
    talk.expect_wait("Connected\nSite: blog")
    talk.type("\r")
    talk.wait_to_see("sending blog")
    talk.type(QUIT)
    talk.finish(1)
    unattended = talk.piped("play")
    assert unattended.returncode == 0 and "Deployed" in unattended.stdout
    assert not talk.has("started")


def test_taps_at_a_hung_demo_answer_one_section_unless_they_follow_ctrl_c():
    talk = recorded()
    talk.declare(f"echo Connected; {HANG}", MILESTONES)
    for first, text in [("", "Site: blog\nsending blog\nUploaded\nPublish? "), (INTERRUPT, "Site: ")]:
        talk.start("show")
        talk.answer("Connected\n", first + "\r\r\r" + SWITCH)
        talk.wait_to_see(RECORDING_NOTICE)
        talk.expect_wait(text)
        talk.type(QUIT)
        talk.finish(1)


def test_a_recording_holds_no_password_and_no_errors():
    for modes in ["-echo", "-echo -icanon"]:
        sizes = set()
        for password in ["hunter2", "hunter2" * 8]:
            talk = new_talk(
                f"stty {modes}; printf 'Password: '; read p; printf 'retry%s' ing >&2; "
                r"printf '\nConnected\n'", ["Connected"])
            talk.start("record")
            talk.answer("Password: ", password + "\r")
            talk.finish(0)
            for name in os.listdir(talk.folder):
                held = open(f"{talk.folder}/{name}", "rb").read()
                assert b"hunter2" not in held and (b"retrying" in held) == (name == "speaker.log")
            sizes.add(os.path.getsize(f"{talk.folder}/recording.bin"))
        assert max(sizes) - min(sizes) < 49, sizes
        talk.start("play")
        talk.answer("Password: ", "sesame")
        talk.expect_wait("Password: ")
        talk.type("\r")
        talk.finish(0)
        assert talk.played().startswith("Password: \nConnected\n"), talk.seen


def test_only_a_record_that_passes_replaces_the_recording():
    talk = recorded()
    for command, live, keys, code, count in [
        ("record", f"{DEPLOY_SCRIPT}; exit 3", "yes\r", 1, 1),
        ("record", DEPLOY_SCRIPT.replace("echo Uploaded; ", ""), "yes\r", 1, 1),
        ("record", DEPLOY_SCRIPT, QUIT, 1, 1),
        ("record", DEPLOY_SCRIPT, "", -9, 1),
        ("rehearse", DEPLOY_SCRIPT, "yes\r", 0, 2),
    ]:
        talk.declare(live, MILESTONES)
        talk.start(command)
        talk.answer("Site: ", "shop\r")
        talk.answer("Publish? ", keys)
        if keys:
            talk.finish(code)
        else:
            talk.process.kill()
            assert talk.process.wait() == code
        assert "sending blog" in talk.piped("play").stdout
        assert f"in {count} rehearsal" in talk.piped("timings").stdout


def test_a_show_starts_nothing_without_a_fit_recording():
    for spoil in [
        lambda talk, path: os.remove(path),
        lambda talk, path: os.truncate(path, os.path.getsize(path) // 2),
        lambda talk, path: talk.declare(DEPLOY_SCRIPT, ["Connected", "Uploaded*", "Deployed"]),
    ]:
        talk = recorded()
        spoil(talk, f"{talk.folder}/recording.bin")
        refused = talk.piped("show")
        assert refused.returncode == 2 and "spare record" in refused.stderr, refused
        assert not talk.has("started")


def test_ctrl_c_and_a_single_key_are_answers():
    talk = new_talk(
        "trap 'stopped=1' INT; echo Serving; until test $stopped; do sleep 0.05; done; echo; "
        "echo Stopped; stty -icanon -echo; printf 'Publish? '; head -c 1 >&2; echo; echo Deployed",
        ["Serving", "Stopped", "Deployed"])
    talk.start("record")
    talk.answer("Serving\n", INTERRUPT)
    talk.answer("Publish? ", "y")
    talk.finish(0)
    talk.start("play")
    talk.answer("Serving\n", "x")
    talk.expect_wait("Serving\n")
    talk.type(INTERRUPT)
    talk.expect_wait("Serving\n^C\nStopped\nPublish? ")
    talk.type("n")
    talk.finish(0)
    assert "Publish? \nDeployed\n" in talk.played(), talk.seen


def test_an_interactive_shell_waits_at_its_prompt():
    for shell in ["sh -i", "bash --norc -i"]:
        talk = new_talk(f"PS1='$ ' TERM=dumb HISTFILE= {shell} 2>&1", ["Built", "Deployed"])
        talk.start("record")
        talk.answer("$ ", "echo Built\r")
        talk.answer("Built\n$ ", ["sleep 5; echo Deployed\r"])
        talk.answer("Deployed\n$ ", "exit\r")
        talk.finish(0)
        talk.start("show")
        talk.answer("$ ", "echo Built\r")
        talk.answer("Built\n$ ", SWITCH)
        talk.wait_to_see(RECORDING_NOTICE)
        talk.expect_wait("$ ")
        talk.type("xx")
        talk.expect_wait("$ sl")
        start = time.monotonic()
        talk.type("\r")
        talk.expect_wait("$ sleep 5; echo Deployed\nDeployed\n$ ", 0)
        assert 0.9 < time.monotonic() - start < 4
        talk.type("\r")
        talk.finish(0)
        assert "Deployed\n$ exit\n" in talk.played(), talk.seen


def test_a_large_recording_plays_back_exactly():
    talk = new_talk("echo Connected; seq 1000000; echo Deployed", ["Connected", "Deployed"])
    assert talk.piped("record").returncode == 0
    lines = talk.piped("play").stdout.split("===\n")[1].split()[:1000002]
    assert lines == ["Connected", *map(str, range(1, 1000001)), "Deployed"]


run_tests(globals())
