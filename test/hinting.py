#!/usr/bin/env python3
"""Checks the built game's pars and hints against a search of its own, and times the hints."""
import functools
import os
import random
import sys

sys.dont_write_bytecode = True
from chromium import blank_tab, expect
from game import open_own_song

# Each anthem's words and par. They're written out again, so that a slip in anthem.stet can't hide.
ANTHEMS = {
    "SHIP SAIL WAVE HOME": 5, "SING WITH YOUR SOUL": 6, "SEED RAIN ROOT TREE": 6,
    "WOOL SPIN YARN COAT": 6, "MEET KISS VOWS RING": 7, "TIME WILL TELL TRUE": 7,
    "WOOD FIRE GLOW SOOT": 8, "LOST PATH LAMP HOME": 8, "LARK WREN DOVE SWAN": 8,
    "HEAR THIS LAST NOTE": 9, "DUSK MOON STAR DAWN": 9, "LEAD IRON ZINC GOLD": 11,
}

# Of all the ways to begin an anthem, these leave the most to rule out before par is known to be lost.
SLOWEST = [["LEAD", "DEAL"], ["LEAD", "LEAS"]]

with open(os.path.join(os.path.dirname(__file__), "../site/src/rules/words.txt")) as file:
    WORDS = file.read().split()

NEIGHBORS = {
    a: [b for b in WORDS if 2 <= (a[0] == b[0]) + (a[1] == b[1]) + (a[2] == b[2]) + (a[3] == b[3]) < 4]
    for a in WORDS
}


@functools.cache
def steps_to(goal):
    steps, queue = {goal: 0}, [goal]
    for word in queue:
        for other in NEIGHBORS[word]:
            if other not in steps:
                steps[other] = steps[word] + 1
                queue.append(other)
    return steps


def echoes(sung):
    """How many more turns each letter will echo for."""
    left = {}
    for at in range(max(len(sung) - 9, 0), len(sung) - 1):
        length = min(3 + (len(set(sung[:at + 1])) - 1) // 8, 8)
        for letter in set(sung[at]) - set(sung[at + 1]):
            left[letter] = length - (len(sung) - 2 - at)
    return {letter: turns for letter, turns in left.items() if turns > 0}


def moves(sung):
    word, forbidden = sung[-1], set(echoes(sung))
    tired = [at for at in range(4) if len(sung) > 3 and all(it[at] == word[at] for it in sung[-4:])]
    changes = [it for it in NEIGHBORS[word] if forbidden.isdisjoint(it) and all(it[at] != word[at] for at in tired)]
    return changes or ([] if tired else [word])


def has_another_word(sung):
    return has_another_word(sung + sung[-1:]) if moves(sung) == sung[-1:] else bool(moves(sung))


def can_begin(sung, word, goals, turns, may_end):
    return can_sing(sung + [word], goals[word == goals[0]:], turns - 1, may_end)


def can_sing(sung, goals, turns, may_end):
    if not goals:
        return turns >= 0 and (may_end or has_another_word(sung))
    legs = [steps_to(goal).get(start, 99) for start, goal in zip([sung[-1], *goals], goals)]
    if sum(legs) > turns:
        return False
    left = echoes(sung)
    for at, goal in enumerate(goals):
        if max(left.get(letter, 0) for letter in goal) + 1 + sum(legs[at + 1:]) > turns:
            return False
    near = [it for it in moves(sung) if steps_to(goals[0])[it] + sum(legs[1:]) < turns]
    return any(can_begin(sung, it, goals, turns, may_end) for it in near)


def goals_left(sung, goals):
    for word in sung:
        goals = goals[1:] if goals[:1] == [word] else goals
    return goals


def is_good_hint(sung, hint, goals, par):
    if hint not in moves(sung):
        return False
    tries = [(goals, par + 1 - len(sung), True)] + [(goals[:1], turns, len(goals) == 1) for turns in [1, 2, 3, 4]]
    return next((can_begin(sung, hint, *it) for it in tries if can_sing(sung, *it)), True)


def timed_hint(tab, number, sung):
    open_own_song(tab, number, "-".join(sung))
    tab.wait_for_text("Take back")
    tab.press("Escape")

    # This is the page's own time on the processor, so that other scripts that are running don't count.
    def seconds():
        return next(it["value"] for it in tab.call("Performance.getMetrics")["metrics"] if it["name"] == "ThreadTime")

    start = seconds()
    tab.press("?")
    tab.wait_until("document.querySelector('.singer.changed')")
    spent = seconds() - start
    return tab.run("[...document.querySelectorAll('.singer .letter')].map(it => it.textContent).join('')"), spent


dice = random.Random(14)
with blank_tab() as tab:
    tab.call("Performance.enable")
    tab.visit()
    for number, (words, par) in enumerate(ANTHEMS.items(), start=1):
        opening, *goals = words.split()
        can_finish = [can_sing([opening], goals, turns, True) for turns in [par - 1, par]]
        expect(can_finish == [False, True], f"{words} takes {par} turns, and no fewer", can_finish)

        def check(sung):
            hint, seconds = timed_hint(tab, number, sung)
            expect(is_good_hint(sung, hint, goals_left(sung, goals), par), f"the hint after {sung} is good", hint)
            expect(seconds < 1, f"the hint after {sung} comes within a second", seconds)
            return hint

        # A player who follows two hints in three, and otherwise sings any word.
        sung = [opening]
        while len(sung) < 7 and goals_left(sung, goals) and moves(sung) not in ([], sung[-1:]):
            hint = check(sung)
            sung.append(hint if dice.random() < 2 / 3 else dice.choice(moves(sung)))
        for sung in SLOWEST:
            if sung[0] == opening:
                check(sung)
