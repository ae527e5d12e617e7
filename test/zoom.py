#!/usr/bin/env python3
"""Two fingers on the paper zoom the page. A page test can't ask how far it's zoomed."""
from chromium import open_tab


def slide(tab, starts, ends):
    """Puts a finger on each start, moves them all to their ends, and lifts them."""
    for step in range(13):
        fingers = [
            {"id": i, "x": x + (end_x - x) * step / 12, "y": y + (end_y - y) * step / 12}
            for i, ((x, y), (end_x, end_y)) in enumerate(zip(starts, ends))
        ]
        tab.call("Input.dispatchTouchEvent", type="touchMove" if step else "touchStart", touchPoints=fingers)
    tab.call("Input.dispatchTouchEvent", type="touchEnd", touchPoints=[])


with open_tab() as tab:
    tab.resize(390, 700, is_phone=True)
    tab.open("?letter=10")
    tab.ask("new Promise(done => requestAnimationFrame(() => requestAnimationFrame(done)))")

    # All of these points are on the front, however far it's zoomed.
    near, far = [(165, 350), (225, 350)], [(75, 350), (315, 350)]
    slide(tab, near, far)
    tab.expect("visualViewport.scale > 1.5")
    tab.expect_text(".tally", "0 folds · par 5")
    for _ in range(2):
        slide(tab, far, near)
    tab.expect("visualViewport.scale", 1)
    tab.expect_text(".tally", "0 folds · par 5")

    slide(tab, [(330, 350)], [(240, 350)])
    tab.expect_text(".tally", "1 fold · par 5")
