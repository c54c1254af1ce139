#!/usr/bin/env python3
# Plays days in tall, jammed towers on the built program, $PROGRAM. With 50 full floors, each has to
# take under a second with up to 19 shafts, and under two with up to a hundred. A day with 80 floors
# isn't timed, and has to reach its statement.
import contextlib
import os
import random
import re
import subprocess
import time


class Game:
    def __init__(self):
        self.process = subprocess.Popen(
            [os.environ["PROGRAM"], "--seed", "1", "--years", "1000"],
            stdin=subprocess.PIPE,
            stdout=subprocess.PIPE,
            text=True,
        )
        self.reply()

    def reply(self):
        text = ""
        for line in self.process.stdout:
            if line.startswith("-- Year "):
                return text
            text += line
        raise EOFError(text)

    def say(self, line):
        print(line, file=self.process.stdin, flush=True)
        return self.reply()

    # Tries each offer on each floor. Most of these are refused, which does no harm.
    def sign_all(self, top):
        for offer in range(1, 8):
            for floor in range(1, top + 1):
                self.say(f"sign {offer} {floor}")

    # Gives the orders, and afterward takes back those that weren't refused.
    @contextlib.contextmanager
    def trying(self, orders):
        before = self.say("tower")
        replies = [self.say(order) for order in orders]
        yield
        for reply in replies:
            if "That cost $" in reply or reply.startswith("Removed"):
                self.say("undo")
        assert self.say("tower") == before

    def end(self):
        self.process.stdin.close()
        assert self.process.wait() == 0


# Returns a game with every floor let, and just one car, which stops at all of them. The player saves
# up in the starting tower, and then lets the new floors while an express serves each zone of them.
def full_tower(height=50, lobbies=(), years_saving=200, zone=7):
    game = Game()
    game.say("local G-4")
    for _ in range(years_saving):
        game.sign_all(4)
        game.say("next")

    game.say(f"build {height - 4}")
    game.say("remove B")
    bottoms = range(5, height, zone)
    for bottom in bottoms:
        game.say(f"express G,{bottom}-{min(bottom + zone - 1, height)}")
    for floor in lobbies:
        assert game.say(f"lobby {floor}").startswith("People can now change")
    while "(vacant)" in game.say("trial"):
        game.say("next")
        game.sign_all(height)

    expresses = ",".join("BCDEFGHIJ"[: len(bottoms)])
    assert game.say(f"remove {expresses}").startswith("Removed")
    assert game.say(f"serve A G-{height}").startswith("A now stops")
    return game


# Returns the reply. The best of several tries leaves out whatever else the machine is doing.
def expect_quick(game, tower, command="trial", tries=5, limit=1):
    for _ in range(tries):
        start = time.monotonic()
        reply = game.say(command)
        took = time.monotonic() - start
        print(f"{command} took {took:.2f}s with {tower}.", flush=True)
        if took < limit:
            return reply
    raise AssertionError(f"{command} takes over {limit}s with {tower}")


# People have the most to choose among: a lobby on every floor, and a long queue for each car.
def two_cars_and_many_lobbies():
    game = full_tower(lobbies=range(1, 51))
    assert game.say("local G-50").startswith("Shaft B is built")
    assert expect_quick(game, "two cars and 50 lobbies").count("DISGUSTED") >= 20
    game.end()


# The short cars stand idle beside a queue of thousands, hardly any of whom can use them.
def short_cars_beside_a_jam():
    game = full_tower()
    for added in range(1, 19):
        assert " is built." in game.say("local G-4")
        if added in (4, 8, 18):
            assert expect_quick(game, f"{added} short cars").count("DISGUSTED") >= 20
    assert expect_quick(game, "18 short cars", "next", tries=1).count("DISGUSTED") >= 20
    game.end()


# Returns the orders for a bank of like cars, some cars with scattered stops, or a chain of them.
def draw_cars(rng):
    model = rng.choice(["local", "local", "local", "express"])
    bottom = rng.choice([0, 0, 1, rng.randrange(50)])
    span = rng.choice([1, 2, 4, 8, 16, 25, 50])
    stops = f"{bottom}-{min(bottom + span, 50)}"
    banks = [
        [stops],
        [f"G,{stops}"],
        [",".join(map(str, rng.sample(range(51), rng.randint(2, 30))))],
        [f"{floor}-{min(floor + span, 50)}" for floor in range(0, 50, span)],
    ]
    cars = rng.choice([1, 2, 4, 8, 12])
    return [f"{model} {each}" for each in rng.choice(banks) for _ in range(cars)]


# Orders that don't fit are refused, which leaves a smaller tower to time.
def drawn_towers():
    game, rng = full_tower(), random.Random(1)
    for number in range(60):
        most_shafts, limit = (100, 2) if number % 3 == 0 else (19, 1)
        lobbies = rng.choice([[], range(5, 50, 5), range(1, 51)])
        cars = [order for _ in range(rng.randint(1, 3)) for order in draw_cars(rng)]
        orders = [f"lobby {floor}" for floor in lobbies] + cars[: most_shafts - 1]
        if rng.random() < 0.2:
            orders.append("remove A")
        with game.trying(orders):
            expect_quick(game, f"drawn tower {number}", limit=limit)
    game.end()


# The slowest that's known, which README.md gives: most trips take dozens of rides.
def a_chain_of_short_cars():
    game = full_tower()
    for floor in range(1, 51):
        assert game.say(f"lobby {floor}").startswith("People can now change")
    for floor in range(50):
        for _ in range(2):
            assert " is built." in game.say(f"local {floor}-{floor + 1}")
    assert game.say("remove A").startswith("Removed")
    assert expect_quick(game, "a chain of 100 cars", limit=2).count("DISGUSTED") >= 20
    game.end()


# The longest queues: thousands wait for one small car, and the day runs long past midnight.
def one_car_for_80_floors():
    game = full_tower(height=80, years_saving=400, zone=9)
    statement = game.say("next")
    assert statement.startswith("ANNUAL STATEMENT")
    assert re.search(r"^ *A  local  G-80 ", statement, re.MULTILINE)
    assert statement.count("DISGUSTED") >= 40
    game.end()


two_cars_and_many_lobbies()
short_cars_beside_a_jam()
drawn_towers()
a_chain_of_short_cars()
one_car_for_80_floors()
