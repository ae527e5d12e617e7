#!/usr/bin/env python3
"""Which way a P.S. runs. This needs the place of each character, which a page test can't ask for."""
import json
import random
import urllib.parse

from chromium import open_tab

# Where each of an element's characters is. On the paper, that's from the middle of the square.
PLACES = """element => {
    if (element instanceof SVGTextElement) return [...element.textContent].map((_, i) => {
        const box = element.getExtentOfChar(i)
        return [box.x + box.width / 2, element.getStartPositionOfChar(i).y]
    })
    const places = [], nodes = document.createTreeWalker(element, NodeFilter.SHOW_TEXT)
    while (nodes.nextNode()) for (let i = 0; i < nodes.currentNode.length; i++) {
        const range = new Range()
        range.setStart(nodes.currentNode, i)
        range.setEnd(nodes.currentNode, i + 1)
        const box = range.getBoundingClientRect()
        places.push([box.x + box.width / 2, box.y + box.height / 2])
    }
    return places
}"""

# The page's clock moves only at a `tick`, so that Mr. Pry is quick and no line of his is missed.
HELD_CLOCK = """{
    const timers = new Map()
    let now = 0, lastId = 0
    performance.now = () => now
    setTimeout = (resume, time = 0) => (timers.set(++lastId, [now + time, resume]), lastId)
    clearTimeout = id => timers.delete(id)
    tick = () => {
        now += 1000
        for (const [id, [due, resume]] of [...timers]) if (due <= now && timers.delete(id)) resume()
        return new Promise(requestAnimationFrame)
    }
}"""

LEFTWARD, RIGHTWARD = -1, 1


def expect_order(tab, selector, pieces, direction):
    """On every line, the pieces follow each other that way. "P.S." comes first, and reads so."""
    scrap = "P.S. " + "".join(pieces)
    element = f"[...document.querySelectorAll({json.dumps(selector)})].at(-1)"
    tab.expect(f"{element}.textContent.endsWith({json.dumps(scrap)})")
    places = tab.ask(f"({PLACES})({element})")[-len(scrap):]
    where = f"{scrap!r} in {selector}"

    firsts, at = [], len("P.S. ")
    for piece in pieces:
        if piece != " ":
            firsts.append(places[at])
        at += len(piece)
    for before, after in zip(firsts, firsts[1:]):
        is_along = abs(after[1] - before[1]) < 5 and (after[0] - before[0]) * direction > 0
        assert is_along or after[1] - before[1] >= 5, f"{where} is out of order"

    heading = [x for x, _ in places[:4]]
    assert heading == sorted(heading), f"{where} doesn't read P.S."
    assert all(y > places[0][1] - 5 for _, y in firsts), f"{where} doesn't start with P.S."
    beside = [x for x, y in firsts if y < places[0][1] + 5]
    assert all(x < heading[0] for x in beside) or all(x > heading[3] for x in beside), \
        f"{where} has P.S. among its words"
    return places


def expect_on_paper(tab, selector, pieces, direction):
    places = expect_order(tab, f"{selector} .postscript", pieces, direction)
    assert all(abs(x) <= 38 and abs(y) <= 36 for x, y in places), f"{pieces} don't fit"


def expect_everywhere(tab, pieces, direction):
    """Opens a link with those words, has them read aloud, and then has them delivered."""
    tab.open("?letter=2&at=back-2-1&ps=" + urllib.parse.quote("".join(pieces)))
    expect_on_paper(tab, "#back", pieces, direction)
    tab.press("On the back, fold in the right column")
    tab.press("Hand it over")
    expect_on_paper(tab, "dialog", pieces, direction)
    tab.expect("document.querySelector('dialog .speech').textContent.startsWith('P.S.') || tick()")
    expect_order(tab, "dialog .speech q", pieces, direction)
    expect_order(tab, ".overheard q", pieces, direction)
    tab.press("Hurry him up")
    tab.press("Back to the desk")
    tab.press("On the back, fold in the bottom row")
    tab.press("Hand it over")
    tab.press("Hurry him up")
    expect_order(tab, ".delivery .body", pieces, direction)


def hebrew_words_and_numbers_run_leftward(tab):
    expect_everywhere(tab, ["תקנה", " ", "2", " ", "עוגות", " ", "ועוד", " ", "12", " ", "ביצים"], LEFTWARD)


def each_mark_is_at_the_left_end_of_its_hebrew_word(tab):
    expect_everywhere(tab, ["שלום", ",", " ", "מה", " ", "שלומך", "?", " ", "ביי", "!"], LEFTWARD)


WORDS = {LEFTWARD: ["שלום", "מה", "ביצים", "مرحبا", "سلام"], RIGHTWARD: ["Feed", "a", "goose", "да"]}

# None of these is a letter, though a browser would take a direction from each of the last three.
NO_LETTERS = ["12", "7", "...", "(3)", "؟", "४२", "׃"]


def draw_pieces(rng, direction):
    """Words that start with a letter that runs that way, but for perhaps a number or a mark."""
    pieces = rng.choice([[], [rng.choice(NO_LETTERS), " "]]) + [rng.choice(WORDS[direction])]
    while True:
        # A word that runs the other way stands alone, since two in a row would keep their order.
        between = rng.choice([[], [rng.choice(WORDS[-direction]), " "], [rng.choice("279"), " "]])
        more = rng.choice([[], [","], ["?"]]) + [" "] + between + [rng.choice(WORDS[direction])]
        if len("".join(pieces + more)) >= 30:
            return pieces + rng.choice([[], ["!"], ["."]])
        pieces += more


def the_first_letter_settles_the_direction(tab):
    rng = random.Random(1)
    for width in [320, 1280]:
        tab.resize(width, 800)
        for direction in [LEFTWARD, RIGHTWARD] * 5:
            expect_everywhere(tab, draw_pieces(rng, direction), direction)
    for lead in NO_LETTERS:
        expect_everywhere(tab, [lead, " ", "מה", "!"], LEFTWARD)
        expect_everywhere(tab, [lead, " ", "Hi", "!"], RIGHTWARD)
        expect_everywhere(tab, [lead, " ", "١٢", " ", "٣٤", " ", "?", "!"], RIGHTWARD)


for test in [
    hebrew_words_and_numbers_run_leftward,
    each_mark_is_at_the_left_end_of_its_hebrew_word,
    the_first_letter_settles_the_direction,
]:
    with open_tab() as tab:
        tab.call("Page.enable")
        tab.call("Page.addScriptToEvaluateOnNewDocument", source=HELD_CLOCK)
        test(tab)
