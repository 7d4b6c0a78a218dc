#!/usr/bin/env python3
"""Uses every key of the built program, $PROGRAM, on a large ledger and with the largest numbers."""
import datetime
import fcntl
import json
import os
import pty
import select
import struct
import subprocess
import termios
import time

TANKS, COHORTS, DAYS, SHIPMENTS, MOST = 500, 1000, 365, 50_000, 999_999_999

actions = [{"add_tank": {"label": f"T{n}", "liters": 10_000, "limit": 50}} for n in range(TANKS)]
for n in range(COHORTS):
    actions.append({"stock": {"label": f"C{n}", "count": 9000, "grams": 2, "tank": f"T{n % TANKS}"}})
for n in range(COHORTS * DAYS):
    actions.append({"lose": {"cohort": f"C{n % COHORTS}", "losses": {"deaths": 1}}})
for n in range(SHIPMENTS):
    shipping = {"cohort": f"C{n % 100}", "to": f"Pond {n}", "amount": {"fish": 1}, "grams": 2}
    actions.append({"ship": shipping})
with open("ledger.jsonl", "w") as file:
    for at, action in enumerate(actions):
        date = datetime.date(2026, 1, 1) + datetime.timedelta(days=at // COHORTS)
        file.write(json.dumps({"date": date.isoformat(), "action": action}) + "\n")

keyboard, terminal = pty.openpty()
fcntl.ioctl(terminal, termios.TIOCSWINSZ, struct.pack("4H", 24, 120, 0, 0))
program = subprocess.Popen([os.environ["PROGRAM"], "ledger.jsonl"], stdin=terminal, stdout=terminal)
os.close(terminal)


def press(keys, expected, redraw=b"\x0c"):
    """Types the keys, and waits for the text. Ctrl-L makes the program send whole lines."""
    started, seen = time.monotonic(), b""
    os.write(keyboard, keys.encode() + redraw)
    while expected.encode() not in seen:
        assert select.select([keyboard], [], [], 30)[0], f"no {expected!r} in {seen[-2000:]!r}"
        seen += os.read(keyboard, 65536)
    print(f"{time.monotonic() - started:5.2f} s  {expected}")


try:
    press("", "Tank ledger")
    press("/c777\r", "Cohort C777")
    press("l5\t2\r", "Losses in C777: 5 dead, 2 culled")
    press("c9000\rf372\r", "Found 372 in C777")
    press("mt499\r", "Moved C777 to T499")
    press("sBig\t100\t3\tT1\r", "Grams each of the rest: enter a weight")
    press("2\r", "Split from C777")
    press("uyes\r", "Undone: Split")
    press("xElk River\t\t1.001\r", "Shipped 501 fish")
    press("o", "To Elk River: 501 fish, 1.1 kg")
    press("\x1b[H", "To Pond 100: 1 fish")
    press("\x1b", "Biomass", redraw=b"")
    press("h", "History of C777")
    press("\x1b", "Biomass", redraw=b"")  # A key just after Esc would be read as Alt.
    press("a", "Every entry")
    press("\x1b", "Biomass", redraw=b"")
    press(f"tSea\t{MOST}\t{MOST}\r", "Added tank Sea")
    press(f"nWhales\t{MOST}\t999999.999\r", "Stocked Whales")
    press(f"sCalves\t{MOST - 1}\r", "Split from Whales")
    press(f"c{MOST}\r", "999,999,998 extra")
    press("w0.001\r", "Weighed Whales")
    press(f"nFry\t1\t0.001\rc{MOST}\rf{MOST - 1}\r", "Found 999,999,998 in Fry")
    press(f"xSea\t{MOST - 1}\t\t999999.999\r", "(999,999,997,000.1 kg)")
    press("o", "To Sea: 999,999,998 fish, 999,999,997,000.1 kg")
    press("\x1b", "Biomass", redraw=b"")
    press("r", "can't be retired")
    press(f"nEggs\t{MOST}\t0.001\rxSea\tall\t999999.999\r", "loaded as 999999.999 kg at 1 g")
    press("uyes\r", "Undone: Shipped all")
    press("/eggs\rxSea\tall\t\t999999.999\r", "all 999,999,999 fish (999,999,998,000.1 kg)")
    press("/c99\rxThe last pond\tall\t16.3\r", "Shipped all 8,135 fish (16.3 kg) from C99 ")
    press("/c599\rxThe last pond\tall\r", "from C599 ")
    press("r", "Retire this tank?")
    press("yes\r", "Retired tank T99")
    with open("ledger.jsonl", "a") as file:
        pond = {"add_tank": {"label": "Pond 2", "liters": 10_000, "limit": 50}}
        file.write(json.dumps({"date": date.isoformat(), "action": pond}) + "\n")
    press("/c777\rmPond 2\r", "the file had changed")
    press("mPond 2\r", "Moved C777 to Pond 2")
    os.write(keyboard, b"q")
    try:
        while os.read(keyboard, 65536):
            pass
    except OSError:
        pass  # This is how Linux says that the program has closed the terminal.
    assert program.wait(30) == 0
finally:
    program.kill()

with open("ledger.jsonl") as file:
    added = [next(iter(json.loads(line)["action"])) for line in file.readlines()[len(actions):]]
expected = ["lose", "count", "add_found", "move", "ship", "add_tank", "stock", "split", "count"]
expected += ["weigh", "stock", "count", "add_found", "ship", "stock", "ship_all", "ship_all"]
expected += ["ship_all", "retire", "add_tank", "move"]
assert added == expected, added
