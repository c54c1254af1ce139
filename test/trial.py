#!/usr/bin/env python3
# A day in a tower of 50 full floors takes under a second, however badly its cars are arranged.
import os
import subprocess
import time


class Game:
    def __init__(self):
        self.process = subprocess.Popen(
            [os.environ["PROGRAM"], "--seed", "1", "--years", "1000"],
            stdin=subprocess.PIPE,
            stdout=subprocess.PIPE,
            text=True,
        )
        self.reply()

    def reply(self):
        text = ""
        for line in self.process.stdout:
            if line.startswith("-- Year "):
                return text
            text += line
        raise EOFError(text)

    def say(self, line):
        print(line, file=self.process.stdin, flush=True)
        return self.reply()

    # Tries each offer on each floor. Most of these are refused, which does no harm.
    def sign_all(self, top):
        for offer in range(1, 8):
            for floor in range(1, top + 1):
                self.say(f"sign {offer} {floor}")

    def end(self):
        self.process.stdin.close()
        assert self.process.wait() == 0


# Returns a game with 50 full floors, and just one car, which stops at all of them.
def full_tower(lobbies=()):
    game = Game()
    game.say("local G-4")
    for _ in range(200):
        game.sign_all(4)
        game.say("next")

    game.say("build 46")
    game.say("remove B")
    for bottom in range(5, 50, 7):
        game.say(f"express G,{bottom}-{min(bottom + 6, 50)}")
    for floor in lobbies:
        assert game.say(f"lobby {floor}").startswith("People can now change")
    while "(vacant)" in game.say("trial"):
        game.say("next")
        game.sign_all(50)

    assert game.say("remove B,C,D,E,F,G,H").startswith("Removed")
    assert game.say("serve A G-50").startswith("A now stops")
    return game


# Returns the reply. The best of several tries leaves out whatever else the machine is doing.
def expect_quick(game, tower, command="trial", tries=5, limit=1):
    for _ in range(tries):
        start = time.monotonic()
        reply = game.say(command)
        took = time.monotonic() - start
        print(f"{command} took {took:.2f}s with {tower}.", flush=True)
        if took < limit:
            return reply
    raise AssertionError(f"{command} takes over {limit}s with {tower}")


# People have the most to choose among: a lobby on every floor, and a long queue for each car.
def two_cars_and_many_lobbies():
    game = full_tower(lobbies=range(1, 51))
    assert game.say("local G-50").startswith("Shaft B is built")
    assert expect_quick(game, "two cars and 50 lobbies").count("DISGUSTED") >= 20
    game.end()


# The short cars stand idle beside a queue of thousands, hardly any of whom can use them.
def short_cars_beside_a_jam():
    game = full_tower()
    for added in range(1, 19):
        assert " is built." in game.say("local G-4")
        if added in (4, 8, 18):
            assert expect_quick(game, f"{added} short cars").count("DISGUSTED") >= 20
    assert expect_quick(game, "18 short cars", "next", tries=1).count("DISGUSTED") >= 20
    game.end()


two_cars_and_many_lobbies()
short_cars_beside_a_jam()
