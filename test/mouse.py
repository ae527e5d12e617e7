#!/usr/bin/env python3
"""The mouse's other buttons, and a click that opens another tab. A page test has neither."""
import json

from chromium import open_tab

CTRL = 2


def point_of(tab, selector, across=0.5, down=0.5):
    """A point that far across and down the element."""
    box = tab.ask(f"document.querySelector({json.dumps(selector)}).getBoundingClientRect().toJSON()")
    return box["x"] + box["width"] * across, box["y"] + box["height"] * down


def drag(tab, start, end, button="left", modifiers=0):
    for event, (x, y) in [("mousePressed", start), ("mouseMoved", end), ("mouseReleased", end)]:
        tab.call(
            "Input.dispatchMouseEvent",
            type=event, x=x, y=y, button=button, modifiers=modifiers, clickCount=1,
        )
    tab.ask("new Promise(done => setTimeout(done, 200))")


def only_the_left_button_folds(tab):
    tab.open("?letter=1")
    start, end = (point_of(tab, "#front .surface", across, 1 / 4) for across in (5 / 6, 1 / 2))
    for button, folds in [("right", "0 folds"), ("middle", "0 folds"), ("left", "1 fold")]:
        drag(tab, start, end, button)
        tab.expect_text(".tally", f"{folds} · par 1")


def a_click_for_another_tab_leaves_a_delivered_game_on_the_desk(tab):
    tab.open("?letter=2")
    tab.press("On the back, fold in the right column")
    tab.press("On the back, fold in the left column")
    tab.press("Hand it over")
    tab.press("Hurry him up")
    tab.expect_text("dialog .speech", "Nothing to read, and no stamp in front. I’ll take it, postage due.")
    tab.press("Back to the desk")
    tab.expect("!document.querySelector('dialog')")
    slot = point_of(tab, "nav [aria-current]")
    for modifiers, folds in [(CTRL, "2 folds"), (0, "0 folds")]:
        drag(tab, slot, slot, modifiers=modifiers)
        tab.expect_text(".tally", f"{folds} · par 2")


for test in [
    only_the_left_button_folds,
    a_click_for_another_tab_leaves_a_delivered_game_on_the_desk,
]:
    with open_tab() as tab:
        tab.resize(1280, 800)
        test(tab)
