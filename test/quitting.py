#!/usr/bin/env python3
"""Ends the built program on real terminals, with its file in trouble, and looks for the work."""
import fcntl
import json
import os
import pty
import re
import select
import shutil
import signal
import struct
import tempfile
import termios
import time
from pathlib import Path

PROGRAM = os.path.abspath(os.environ["PROGRAM"])
EXAMPLE = Path(__file__).resolve().parent.parent / "example/sensor-board.json"
START = os.getcwd()
LEAVE_SCREEN = "\x1b[?1049l"


def wait_until(is_done):
    deadline = time.monotonic() + 20
    while not is_done():
        assert time.monotonic() < deadline, "gave up waiting"
        time.sleep(0.002)


class Editor:
    def __init__(self, plan, home, folder=None):
        """Starts in `folder`, or else in the plan's own."""
        self.output = b""
        self.pid, self.terminal = pty.fork()
        if self.pid == 0:
            fcntl.ioctl(0, termios.TIOCSWINSZ, struct.pack("4H", 24, 80, 0, 0))
            os.chdir(folder or plan.parent)
            arguments = [PROGRAM, os.path.relpath(plan)]
            os.execve(PROGRAM, arguments, {"HOME": str(home), "TERM": "xterm"})
        self.press("", "Faults")

    def read(self):
        """Returns false once the program has let go of the terminal."""
        try:
            while select.select([self.terminal], [], [], 0)[0]:
                chunk = os.read(self.terminal, 65536)
                if not chunk:
                    return False
                self.output += chunk
        except OSError:
            return False
        return True

    def has_shown(self, text):
        """A space may be drawn by moving the cursor."""
        return text.encode() in re.sub(rb"(\x1b\[[0-9;?]*[A-Za-z]| )+", b" ", self.output)

    def press(self, keys, expected=""):
        os.write(self.terminal, keys.encode())
        wait_until(lambda: self.read() and self.has_shown(expected))

    def exit_code(self):
        return os.waitstatus_to_exitcode(os.waitpid(self.pid, 0)[1])

    def end(self, keys="q"):
        """Returns the exit code, and what was printed after the screen was left."""
        os.write(self.terminal, keys.encode())
        wait_until(lambda: not self.read())
        os.close(self.terminal)
        return self.exit_code(), self.output.decode().rpartition(LEAVE_SCREEN)[2]


def fresh():
    """Returns a copy of the example in a folder of its own, and an empty home folder."""
    folder, home = (Path(tempfile.mkdtemp(dir=START)) for _ in range(2))
    return Path(shutil.copyfile(EXAMPLE, folder / "plan.json")), home


def load(path):
    return json.loads(path.read_text())


def faults(path):
    return [fault["name"] for fault in load(path)["faults"]]


def add_boards(plan, count):
    example = load(plan)
    readings = [{"check": check["name"], "outcome": "passed"} for check in example["checks"]]
    boards = [{"serial": f"SN-{n}", "readings": readings} for n in range(count)]
    plan.write_text(json.dumps({**example, "boards": boards}))


def add_saved_fault(editor, plan, name):
    editor.press(f"a{name}\t1\r")
    wait_until(lambda: name in faults(plan))


def loser_of_two(plan, home, keys, folder=None):
    """Opens two editors, saves a fault in the first, and types the keys in the second."""
    first, second = Editor(plan, home), Editor(plan, home, folder)
    add_saved_fault(first, plan, "Other fault")
    second.press(keys, "NOT SAVED")
    assert first.end()[0] == 0
    return second


def test_quitting_with_fifty_boards():
    plan, home = fresh()
    add_boards(plan, 50)
    code, said = loser_of_two(plan, home, "aMy fault\t1\r").end()
    assert code == 1 and len(said.splitlines()) < 5, len(said.splitlines())
    assert "plan.json.rescue-1" in said and "another program has changed the file" in said
    rescue = plan.with_name("plan.json.rescue-1")
    assert len(load(rescue)["boards"]) == 50 and faults(rescue)[9:] == ["My fault"]
    assert faults(plan)[9:] == ["Other fault"]
    reopened = Editor(rescue, home)
    reopened.press("", "My fault")
    assert reopened.end()[0] == 0


def test_closing_the_terminal():
    plan, home = fresh()
    taken = plan.with_name("plan.json.rescue-1")
    taken.write_text("an earlier one")
    editor = loser_of_two(plan, home, "7aSN-9\rpp")
    os.close(editor.terminal)
    assert editor.exit_code() == -signal.SIGHUP
    [board] = load(plan.with_name("plan.json.rescue-2"))["boards"]
    assert board["serial"] == "SN-9" and len(board["readings"]) == 2
    assert taken.read_text() == "an earlier one"


def test_sigterm_with_the_plan_in_another_folder():
    plan, home = fresh()
    plan.with_name("plan.json.rescue-1").mkdir()
    plan.with_name("plan.json.rescue-2").symlink_to(home / "nowhere")
    editor = loser_of_two(plan, home, "aMy fault\t1\r", folder=home)
    os.kill(editor.pid, signal.SIGTERM)
    code, said = editor.end("")
    assert code == -signal.SIGTERM and "plan.json.rescue-3" in said
    assert "My fault" in faults(plan.with_name("plan.json.rescue-3")) and not os.listdir(home)


def test_a_signal_during_the_last_save():
    for number in signal.SIGINT, signal.SIGTERM, signal.SIGHUP, signal.SIGQUIT:
        plan, home = fresh()
        add_boards(plan, 2000)  # These make the save last long enough to be hit.
        editor = loser_of_two(plan, home, "aMy fault\t1\r")
        os.write(editor.terminal, b"\x03")
        wait_until(lambda: not editor.read() or LEAVE_SCREEN.encode() in editor.output)
        os.kill(editor.pid, number)
        editor.end("")
        assert "My fault" in faults(plan.with_name("plan.json.rescue-1"))


def test_a_folder_that_is_gone():
    plan, home = fresh()
    editor = Editor(plan, home)
    shutil.rmtree(plan.parent)
    code, said = editor.end("aMy fault\t1\rq")
    assert code == 1 and str(home / "plan.json.rescue-1") in said
    assert "My fault" in faults(home / "plan.json.rescue-1")


def test_no_home_folder_either():
    plan, home = fresh()
    editor = Editor(plan, home / "gone")
    shutil.rmtree(plan.parent)
    code, said = editor.end("aMy fault\t1\rq")
    assert code == 1 and '"name": "My fault"' in said and "printed above" in said


def test_an_older_copy_put_over_saved_work():
    plan, home = fresh()
    editor = Editor(plan, home)
    add_saved_fault(editor, plan, "My fault")
    shutil.copyfile(EXAMPLE, plan)
    assert editor.end()[0] == 1 and plan.read_bytes() == EXAMPLE.read_bytes()
    assert "My fault" in faults(plan.with_name("plan.json.rescue-1"))


def test_saved_work_that_is_deleted():
    plan, home = fresh()
    editor = Editor(plan, home)
    add_saved_fault(editor, plan, "My fault")
    plan.unlink()
    assert editor.end()[0] == 0 and os.listdir(plan.parent) == ["plan.json"]
    assert "My fault" in faults(plan)


for name, test in list(globals().items()):
    if name.startswith("test_"):
        test()
