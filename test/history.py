#!/usr/bin/env python3
"""Back and Forward. A real browser brings back a page just as it was left, and a page test's doesn't."""
import random
import time

from chromium import open_tab

GOOSE = "?letter=2&at=back-2-1&ps=Feed%20the%20goose."


def go(tab, steps):
    """Goes that many entries forward in the tab's history, or back if it's negative."""
    history = tab.call("Page.getNavigationHistory")
    entry = history["entries"][history["currentIndex"] + steps]
    place = "navigation.currentEntry.key"
    before = tab.ask(place)
    tab.call("Page.navigateToHistoryEntry", entryId=entry["id"])
    tab.expect(f"{place} != '{before}' && !!document.querySelector('.tally')")
    tab.expect("document.readyState", "complete")


def choose(tab, number):
    tab.press(f"Letter {number},")
    tab.expect("document.querySelector('nav [aria-current]').search", f"?letter={number}")


def hand_over(tab, help_mark):
    tab.press("Hand it over")
    tab.press("Hurry him up")
    tab.expect_text(".marks li:last-child", help_mark)


def back_shows_the_folds_and_help_that_came_since(tab):
    tab.open("?letter=4")
    tab.open(GOOSE)
    choose(tab, 4)
    tab.press("On the front, fold in the right column")
    tab.press("On the front, fold in the left column")
    tab.press("Hint")
    go(tab, -1)
    go(tab, -1)
    tab.expect_text(".tally", "2 folds · par 3")
    tab.press("Turn over")
    tab.open("?letter=4")
    tab.expect_text(".tally", "2 folds · par 3")
    tab.expect("JSON.parse(localStorage['try/4']).is_unaided", False)
    for folds in ["2 folds", "1 fold", "0 folds"]:
        tab.press("Undo")
        tab.expect_text(".tally", f"{folds} · par 3")


def back_gives_no_star_that_was_not_earned(tab):
    tab.open("?letter=1")
    tab.open("")
    tab.press("Hint")
    go(tab, -1)
    tab.press("On the front, fold in the right column")
    hand_over(tab, "With some help")
    tab.expect("document.querySelectorAll('.marks .won').length", 2)
    tab.expect_text("nav a", "1★★☆")


def back_to_a_delivered_letter_shows_it_flat(tab):
    tab.open("?letter=1")
    tab.press("On the front, fold in the right column")
    tab.open("?letter=2")
    choose(tab, 1)
    hand_over(tab, "Without help")
    go(tab, -1)
    go(tab, -1)
    tab.expect_text(".tally", "0 folds · par 1")
    tab.expect_text("nav a", "1★★★")


def back_does_not_resume_show_me(tab):
    tab.open("?letter=10")
    tab.press("Show me")
    tab.open("?letter=2")
    time.sleep(2)
    kept = tab.ask("localStorage['try/10']")
    go(tab, -1)
    time.sleep(2)
    tab.expect("localStorage['try/10']", kept)


# Each letter's par, and the folds that deliver it prepaid.
SOLUTIONS = {
    "?letter=1": (1, ["front, fold in the right column"]),
    GOOSE: (2, ["back, fold in the right column", "back, fold in the bottom row"]),
}

KEPT = """Object.fromEntries(Object.entries(localStorage).filter(([key]) => key.startsWith("try/"))
    .map(([key, text]) => [key, [JSON.parse(text).moves.length, !JSON.parse(text).is_unaided]]))"""


class Walk:
    """Plays in a tab, beside a plain model of what the browser should have kept."""

    def __init__(self, tab):
        self.tab, self.tries, self.stars = tab, {}, 0
        self.follow_link("?letter=1")

    def follow_link(self, link):
        self.tab.open(link)
        self.tab.expect("location.search.includes('Hello')", False)
        self.arrive()

    def arrive(self):
        self.letter = self.tab.ask("location.search")
        self.key = "try/1" if self.letter == "?letter=1" else "try/2/back-2-1/Feed the goose."
        self.moves, self.has_help = self.tries.get(self.key, ([], False))
        self.expect_desk()

    def play(self, button, moves, is_help=False):
        self.tab.press(button)
        self.moves, self.has_help = moves, self.has_help or is_help
        self.tries[self.key] = (self.moves, self.has_help)
        self.expect_desk()

    def deliver(self):
        if self.moves:
            self.play("Unfold", [])
        for fold in SOLUTIONS[self.letter][1]:
            self.play(f"On the {fold}", self.moves + ["fold"])
        hand_over(self.tab, "With some help" if self.has_help else "Without help")
        del self.tries[self.key]
        if self.letter == "?letter=1":
            self.stars = max(self.stars, 2 if self.has_help else 3)

    def expect_desk(self):
        folds, par = self.moves.count("fold"), SOLUTIONS[self.letter][0]
        self.tab.expect_text(".tally", f"{folds} fold{'s' * (folds != 1)} · par {par}")
        self.tab.expect("document.querySelector('.blotter footer button').disabled", not self.moves)
        self.tab.expect("!document.querySelector('dialog')")
        self.tab.expect("document.querySelector('nav a').textContent.split('★').length - 1", self.stars)
        self.tab.expect(KEPT, {key: [len(it[0]), it[1]] for key, it in self.tries.items()})

    def take_step(self, rng):
        """Plays a little, and then leaves by a link, by the rack, or by a jump through history.
        Returns whether the browser brought back an old page."""
        tab = self.tab
        for act in rng.choices(["turn", "fold", "hint"], k=rng.randrange(3)):
            if act == "hint":
                self.play("Hint", self.moves, is_help=True)
            elif act == "fold" and "fold" not in self.moves:
                self.play("On the front, fold in the left column", self.moves + ["fold"])
            else:
                self.play("Turn over", self.moves + ["turn"])
        if rng.random() < 0.3:
            self.deliver()

        # The first entry is the blank tab.
        history = tab.call("Page.getNavigationHistory")
        here = history["currentIndex"]
        jumps = [steps for steps in (-2, -1, 1, 2) if 0 < here + steps < len(history["entries"])]
        if jumps and rng.random() < 0.6:
            go(tab, rng.choice(jumps))
            self.arrive()
            return tab.ask("!!window.wasLeft")
        if self.letter == GOOSE and rng.random() < 0.5:
            choose(tab, 1)
            self.arrive()
        else:
            self.follow_link(rng.choice([*SOLUTIONS, "?letter=1&at=front-1-1&ps=Hello"]))
        return False


def every_way_to_a_letter_shows_its_kept_try_and_changes_nothing(tab):
    tab.call("Page.enable")
    tab.call("Page.addScriptToEvaluateOnNewDocument", source="onpagehide = () => wasLeft = true")
    walk, rng = Walk(tab), random.Random(1)
    old_pages = sum(walk.take_step(rng) for _ in range(60))
    assert old_pages > 0, "this browser never brought back an old page, so nothing was tested"


for test in [
    back_shows_the_folds_and_help_that_came_since,
    back_gives_no_star_that_was_not_earned,
    back_to_a_delivered_letter_shows_it_flat,
    back_does_not_resume_show_me,
    every_way_to_a_letter_shows_its_kept_try_and_changes_nothing,
]:
    with open_tab() as tab:
        test(tab)
