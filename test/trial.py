#!/usr/bin/env python3
# A trial of 50 full floors takes under a second, even when people have the most to choose among:
# a lobby on every floor, and a long queue for each car.
import os
import subprocess
import time

game = subprocess.Popen(
    [os.environ["PROGRAM"], "--seed", "1", "--years", "1000"],
    stdin=subprocess.PIPE,
    stdout=subprocess.PIPE,
    text=True,
)


def reply():
    text = ""
    for line in game.stdout:
        if line.startswith("-- Year "):
            return text
        text += line
    raise EOFError(text)


def say(line):
    print(line, file=game.stdin, flush=True)
    return reply()


# Tries each offer on each floor. Most of these are refused, which does no harm.
def sign_all(top):
    for offer in range(1, 8):
        for floor in range(1, top + 1):
            say(f"sign {offer} {floor}")


reply()
say("local G-4")
for _ in range(200):
    sign_all(4)
    say("next")

say("build 46")
say("remove B")
for bottom in range(5, 50, 7):
    say(f"express G,{bottom}-{min(bottom + 6, 50)}")
for floor in range(1, 51):
    assert say(f"lobby {floor}").startswith("People can now change")
while "(vacant)" in say("trial"):
    say("next")
    sign_all(50)

assert say("remove B,C,D,E,F,G,H").startswith("Removed")
assert say("serve A G-50").startswith("A now stops")
assert say("local G-50").startswith("Shaft B is built")

# The best of five leaves out whatever else the machine is doing.
times = []
for _ in range(5):
    start = time.monotonic()
    assert say("trial").count("DISGUSTED") >= 20
    times.append(time.monotonic() - start)

game.stdin.close()
assert game.wait() == 0
print(f"A trial took {min(times):.2f}s.")
assert min(times) < 1
