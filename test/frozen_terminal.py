#!/usr/bin/env python3
"""Plays the built program, PROGRAM, on real terminals that stop taking output.

src/stalls.tests has the long stalls and the odd cases. This shows that a real terminal acts as the
fake one does there. It's in Python because a Stet script can't use flow control.
"""
import fcntl, os, re, select, signal, struct, subprocess, termios, time
from concurrent.futures import ThreadPoolExecutor

ESCAPE = re.compile(r"\x1b\[([?\d;]*)([a-zA-Z])|(.)", re.S)


class Game:
    def __init__(self, logbook):
        self.logbook, self.output = logbook, b""
        self.near, self.far = os.openpty()
        fcntl.ioctl(self.near, termios.TIOCSWINSZ, struct.pack("HHHH", 24, 80, 0, 0))
        self.process = subprocess.Popen(
            ["setsid", "--ctty", os.environ["PROGRAM"], "--logbook", logbook, "--seed", "7"],
            stdin=self.far, stdout=self.far, stderr=self.far,
            env={**os.environ, "TERM": "xterm-256color"},
        )

    def __enter__(self):
        return self

    def __exit__(self, *_):
        self.process.kill()
        self.process.wait()

    def read(self, seconds):
        end = time.monotonic() + seconds
        while (left := end - time.monotonic()) > 0:
            if select.select([self.near], [], [], left)[0]:
                self.output += os.read(self.near, 1 << 16)

    def screen(self):
        rows, row, column = [[" "] * 80 for _ in range(24)], 0, 0
        for numbers, command, char in ESCAPE.findall(self.output.decode(errors="replace")):
            if command == "H":
                row, column = (int(number) - 1 for number in (numbers or "1;1").split(";"))
            elif command == "K":
                start = 0 if numbers == "2" else column
                rows[row][start:] = " " * (80 - start)
            elif char and column < 80:
                rows[row][column] = char
                column += 1
        return "\n".join("".join(cells) for cells in rows)

    def clock(self):
        return self.screen().split()[1]

    def wait_until(self, is_ready):
        end = time.monotonic() + 20
        while not is_ready():
            assert time.monotonic() < end, self.screen()
            self.read(0.05)

    def wait_for(self, text):
        self.wait_until(lambda: text in self.screen())

    def type(self, keys):
        os.write(self.near, keys.encode())

    def begin(self):
        self.wait_for("Space to play")
        self.type(" 123z")
        self.wait_for("Lettuce 7")

    def freeze_at_ten_past(self):
        self.begin()
        self.wait_until(lambda: self.clock() >= "08:10")
        termios.tcflow(self.far, termios.TCOOFF)
        self.read(0.05)
        return self.clock()


def minutes(clock):
    return int(clock[:2]) * 60 + int(clock[3:])


def expect_paused(game, earliest, latest):
    game.wait_for("PAUSED")
    game.read(0.2)
    shown = game.screen()
    assert earliest <= minutes(game.clock()) <= latest, shown
    assert shown.count("gate OPEN") == 3 and "Lettuce 7" in shown, shown


def pause_while_frozen(logbook):
    with Game(logbook) as game:
        frozen_at = minutes(game.freeze_at_ten_past())
        time.sleep(5)
        game.type(" ")
        time.sleep(5)
        termios.tcflow(game.far, termios.TCOON)
        expect_paused(game, frozen_at, frozen_at + 5)


def leave_while_full(logbook, keys, status):
    with Game(logbook) as game:
        game.begin()
        time.sleep(20)
        game.type(keys)
        time.sleep(5)
        game.wait_until(lambda: game.process.poll() is not None)
        assert game.process.returncode == status, game.process.returncode
    with Game(logbook) as game:
        expect_paused(game, minutes("08:00"), minutes("08:50"))


def signal_while_frozen(logbook, delay, keys, signals):
    with Game(logbook) as game:
        frozen_at = minutes(game.freeze_at_ten_past())
        game.type(keys)
        for number in signals:
            time.sleep(delay)
            game.process.send_signal(number)
        assert game.process.wait(30) == -signals[-1], game.process.returncode
    with Game(logbook) as game:
        expect_paused(game, frozen_at, frozen_at + 5)


CASES = [
    (pause_while_frozen,),
    (leave_while_full, "qy", 0),
    (leave_while_full, "\x03", 130),
    (signal_while_frozen, 15, "", [signal.SIGTERM]),
    (signal_while_frozen, 15, "", [signal.SIGHUP]),
    (signal_while_frozen, 0.1, "", [signal.SIGTERM]),
    (signal_while_frozen, 1, "\x1a", [signal.SIGTERM]),
    (signal_while_frozen, 1, "", [signal.SIGCONT, signal.SIGTERM]),
]

with ThreadPoolExecutor(len(CASES)) as pool:
    runs = [pool.submit(case, f"book{n}", *rest) for n, (case, *rest) in enumerate(CASES)]
    for run in runs:
        run.result()
