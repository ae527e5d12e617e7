#!/usr/bin/env python3
"""Back and Forward. A real browser brings back a page just as it was left, and a page test's doesn't."""
from chromium import open_tab

GOOSE = "?letter=2&at=back-2-1&ps=Feed%20the%20goose."


def go(tab, steps):
    """Goes that many entries forward in the tab's history, or back if it's negative."""
    history = tab.call("Page.getNavigationHistory")
    entry = history["entries"][history["currentIndex"] + steps]
    place = "navigation.currentEntry.key"
    before = tab.ask(place)
    tab.call("Page.navigateToHistoryEntry", entryId=entry["id"])
    tab.expect(f"{place} != '{before}' && !!document.querySelector('.tally')")
    tab.expect("document.readyState", "complete")


def choose(tab, number):
    tab.press(f"Letter {number},")
    tab.expect("document.querySelector('nav [aria-current]').search", f"?letter={number}")


def hand_over(tab, help_mark):
    tab.press("Hand it over")
    tab.press("Hurry him up")
    tab.expect_text(".marks li:last-child", help_mark)


def back_shows_the_folds_and_help_that_came_since(tab):
    tab.open("?letter=4")
    tab.open(GOOSE)
    choose(tab, 4)
    tab.press("On the front, fold in the right column")
    tab.press("On the front, fold in the left column")
    tab.press("Hint")
    go(tab, -1)
    go(tab, -1)
    tab.expect_text(".tally", "2 folds · par 3")
    tab.press("Turn over")
    tab.open("?letter=4")
    tab.expect_text(".tally", "2 folds · par 3")
    tab.expect("JSON.parse(localStorage['try/4']).is_unaided", False)
    for folds in ["2 folds", "1 fold", "0 folds"]:
        tab.press("Undo")
        tab.expect_text(".tally", f"{folds} · par 3")


def back_gives_no_star_that_was_not_earned(tab):
    tab.open("?letter=1")
    tab.open("")
    tab.press("Hint")
    go(tab, -1)
    tab.press("On the front, fold in the right column")
    hand_over(tab, "With some help")
    tab.expect("document.querySelectorAll('.marks .won').length", 2)
    tab.expect_text("nav a", "1★★☆")


def back_to_a_delivered_letter_shows_it_flat(tab):
    tab.open("?letter=1")
    tab.press("On the front, fold in the right column")
    tab.open("?letter=2")
    choose(tab, 1)
    hand_over(tab, "Without help")
    go(tab, -1)
    go(tab, -1)
    tab.expect_text(".tally", "0 folds · par 1")
    tab.expect_text("nav a", "1★★★")


for test in [
    back_shows_the_folds_and_help_that_came_since,
    back_gives_no_star_that_was_not_earned,
    back_to_a_delivered_letter_shows_it_flat,
]:
    with open_tab() as tab:
        test(tab)
