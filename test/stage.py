"""What the scripts share: a demo's folder, and a real terminal that runs the built program, $PROGRAM."""
import fcntl, json, os, select, struct, subprocess, sys, tempfile, termios, time
from concurrent.futures import ThreadPoolExecutor

SWITCH, QUIT, INTERRUPT = "\x14", "\x1c", "\x03"
FREEZE, UNFREEZE = "\x13", "\x11"
NOTICE = "stand-in has taken over"
LABEL = "OFFLINE STAND-IN"

# Parts of a command: two ways to ask a question, and a wait until the test calls `let_go`.
ASK = "printf 'Site: '; read s"
READLINE = """s=$(bash -c 'read -e -p "Site: " s 2> /dev/tty; echo $s')"""
LATE = "until test -e go; do sleep 0.05; done"

# Like the README's "sh live.sh", this is a program that the command's shell line starts.
TIDY = """sh -c '
trap "sleep 0.2; echo tidied >&2; echo; echo B; exit 0" INT TERM
echo A; while :; do sleep 0.05; done'"""


class Demo:
    """A demo's folder, which is a new one unless it's given."""

    def __init__(self, folder=None):
        self.folder = folder or tempfile.mkdtemp(dir=".")

    def declare(self, live, milestones=("A", "B"), **settings):
        self.write("demo.json", json.dumps({"live": live, "milestones": milestones, **settings}).encode())

    def set_pauses(self, pauses):
        self.write("rehearsals.json", json.dumps({"rehearsals": [{"longest_pauses_ms": pauses}]}).encode())

    def saved_pauses(self):
        return json.loads(self.file("rehearsals.json"))["rehearsals"][-1]["longest_pauses_ms"]

    def write(self, name, contents):
        with open(f"{self.folder}/{name}", "wb") as file:
            file.write(contents)

    def let_go(self, name="go"):
        """Lets a command get past LATE."""
        self.write(name, b"")

    def has(self, name):
        return os.path.exists(f"{self.folder}/{name}")

    def file(self, name):
        return open(f"{self.folder}/{name}").read() if self.has(name) else ""

    def is_running(self, pid_file):
        return os.path.exists(f"/proc/{int(self.file(pid_file))}")

    def piped(self, command, keys="", **options):
        """Runs one of the program's commands to its end, with no terminal."""
        return subprocess.run(
            [os.environ["PROGRAM"], command, self.folder],
            input=keys, capture_output=True, text=True, timeout=60, **options)


class Show(Demo):
    """A demo, and the latest run of the program in its folder, on a terminal of 80 by 24."""

    def start(self, command):
        self.seen = ""
        self.keyboard, self.terminal = os.openpty()
        self.resize(24, 80)
        self.modes = termios.tcgetattr(self.terminal)
        self.process = subprocess.Popen(
            [os.environ["PROGRAM"], command, self.folder],
            stdin=self.terminal, stdout=self.terminal, stderr=self.terminal,
            start_new_session=True, preexec_fn=lambda: fcntl.ioctl(0, termios.TIOCSCTTY, 0))

    def resize(self, rows, columns):
        fcntl.ioctl(self.keyboard, termios.TIOCSWINSZ, struct.pack("4H", rows, columns, 0, 0))

    def type(self, keys):
        os.write(self.keyboard, keys.encode())

    def read(self):
        while select.select([self.keyboard], [], [], 0.02)[0]:
            self.seen += os.read(self.keyboard, 65536).decode(errors="replace")

    def wait_until(self, condition):
        deadline = time.monotonic() + 30
        while not condition():
            if time.monotonic() > deadline:
                self.process.kill()
                raise AssertionError(f"timed out: {self.seen!r}\n{self.file('speaker.log')}")
            self.read()

    def wait_to_see(self, text):
        self.wait_until(lambda: text in self.seen)

    def wait_for_log(self, text):
        self.wait_until(lambda: text in self.file("speaker.log"))

    def finish(self, code):
        self.wait_until(lambda: self.process.poll() is not None)
        self.read()
        assert self.process.returncode == code, (self.process.returncode, self.seen)
        assert termios.tcgetattr(self.terminal) == self.modes, "the terminal wasn't restored"


def start_show(live, stand_in, milestones=("A", "B"), command="show", pauses=(0,), **settings):
    """Starts a new demo. By default it has been rehearsed, so that a second's silence is unusual."""
    show = Show()
    show.declare(live, milestones, stand_in=stand_in, **settings)
    show.set_pauses(pauses)
    show.start(command)
    return show


def start_both(live, stand_in):
    """Starts a show, and waits until both commands have reached the first milestone."""
    show = start_show(live, stand_in)
    show.wait_for_log("live reached 1")
    show.wait_for_log("stand-in reached 1")
    return show


def run_at_once(check, cases):
    """Calls `check` with each case's arguments, several at a time, since a show mostly waits."""
    def run(case):
        try:
            check(*case)
        except AssertionError as error:
            return f"{case}: {error}"

    with ThreadPoolExecutor(16) as pool:
        failures = [failure for failure in pool.map(run, cases) if failure]
    assert not failures, "\n\n".join(failures)


def run_tests(names):
    for name, test in list(names.items()):
        if name.startswith("test_") and all(word in name for word in sys.argv[1:]):
            print(name, flush=True)
            test()
