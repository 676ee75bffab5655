#!/usr/bin/env python3
"""Plays the built site with forced colors, dark and light, and measures what's drawn."""
import collections
import itertools
import math

from chromium import open_tab, serve
from microphones import MICROPHONES
from pictures import contrast
from player import BEGIN, pass_the_check_by_ear

THEMES = {"dark": (0, 0, 0), "light": (255, 255, 255)}

# The page's frames and short waits go by many times as fast, so that a whole flight fits.
HURRY = """{
  const [frame, timeout] = [requestAnimationFrame, setTimeout];
  window.requestAnimationFrame = run => frame(time => run(12 * time));
  window.setTimeout = (run, delay, ...rest) => timeout(run, delay <= 500 ? delay / 50 : delay, ...rest);
}"""

# Every run has the same kites, so that none happens to hide what's being measured.
SAME_KITES = """{
  let seed = 7;
  Math.random = () => (seed = seed * 48271 % 2147483647) / 2147483647;
  crypto.getRandomValues = array => {
    new Uint8Array(array.buffer).forEach((_, i, bytes) => bytes[i] = 256 * Math.random());
    return array;
  };
}"""

# Each kind of thing in the sky that has no words, whenever it was added. A kite and the listener
# count as wholes, and the shading between the trails is meant to be faint.
DRAWINGS = """Object.keys(window.drawings = Object.groupBy(
  [...document.querySelectorAll(".sky *")].filter(it => it.matches(".kite, .listener")
    || !(it.textContent || it.firstElementChild || it.closest(".kite, .listener, .gap"))),
  it => [it.parentNode, it].map(part => [part.tagName, ...part.classList].join(".")).join(" ")))"""


def box_of(tab, element):
    return tab.wait_for(f"""(box => box && [box.x + scrollX - 2, box.y + scrollY - 2, box.width + 4, box.height + 4]
        .map(Math.round))({element}?.getBoundingClientRect())""")


def color_of(tab, alike):
    """The first one's commonest color, once it stands out by 3 to 1 along most of its length."""
    box = box_of(tab, f"{alike}[0]")
    shown = tab.picture(*box)
    tab.run(f"{alike}.forEach(it => it.style.visibility = 'hidden')")
    hidden = tab.picture(*box)
    tab.run(f"{alike}.forEach(it => it.style.visibility = '')")
    colors = collections.Counter(
        over for over, under in zip(itertools.chain(*shown), itertools.chain(*hidden))
        if over != under and contrast(over, under) >= 3)
    assert sum(colors.values()) >= 0.75 * max(box[2:]), f"{alike} can hardly be seen"
    return colors.most_common(1)[0][0]


def matches(selector):
    return f"document.querySelectorAll('{selector}')"


def expect_apart(tab, *selectors):
    """Each of these can be seen, and in a color of its own."""
    for theme in THEMES:
        tab.set_theme(theme, forces_colors=True)
        colors = [color_of(tab, matches(selector)) for selector in selectors]
        assert all(math.dist(*pair) > 80 for pair in itertools.combinations(colors, 2)), (selectors, colors)


def expect_every_drawing(tab):
    kinds = tab.wait_for(DRAWINGS)
    for theme in THEMES:
        tab.set_theme(theme, forces_colors=True)
        for kind in kinds:
            color_of(tab, f"drawings['{kind}']")


def expect_edges(tab, selector, percents):
    """Lines stand out from the background at these places across the element's top."""
    x, y, width, _ = box_of(tab, f"{matches(selector)}[0]")
    for theme, background in THEMES.items():
        tab.set_theme(theme, forces_colors=True)
        for percent in percents:
            rows = tab.picture(x + round((width - 4) * percent / 100) - 1, y + 10, 7, 8)
            assert any(contrast(color, background) >= 3 for row in rows for color in row), (selector, percent)


def expect_the_beam(tab):
    tab.steer(40)
    expect_every_drawing(tab)
    expect_edges(tab, ".horizon", [50 + 100 * 40 / 196])


def go_on(tab, label, until):
    """Presses a button, or Enter, until the page has settled enough to take it."""
    tab.wait_for(f"""/{until}/.test(document.body.textContent) || void (button("{label}")?.click()
        ?? ("{label}" == "Enter" && horizon.dispatchEvent(new KeyboardEvent("keydown", {{ key: "Enter" }}))))""")


def practice(tab):
    expect_every_drawing(tab)
    tab.click("Practice")
    tab.click("Opposed")
    expect_the_beam(tab)
    expect_apart(tab, ".beam", ".kite", ".timing i", ".loudness i")
    expect_apart(tab, "[aria-pressed=true]", "[aria-pressed=false]")
    tab.click("Menu")


def fly(tab):
    go_on(tab, "Night flight", "Kite 1 of 8")
    expect_the_beam(tab)
    go_on(tab, "Enter", "It began")
    expect_every_drawing(tab)
    expect_apart(tab, ".lantern i", "polyline.pointed")
    expect_apart(tab, ".flown", "polyline.pointed")
    expect_apart(tab, ".revealed .kite", ".firefly i")
    go_on(tab, "Enter", "of 800 points")
    expect_every_drawing(tab)


def play_a_crosswind(tab):
    go_on(tab, "Try the crosswind", "Kite 1 of 16")
    expect_the_beam(tab)
    go_on(tab, "Enter", "You heard it")
    expect_every_drawing(tab)
    expect_apart(tab, ".timing i", ".loudness i", ".pointed")
    go_on(tab, "Enter", "Lord Rayleigh")


def read_the_chart(tab):
    expect_every_drawing(tab)
    for flute in (".low", ".high"):
        expect_edges(tab, f"{flute} .track", [0, 40, 60, 100])
        expect_apart(tab, f"{flute} .track i:last-child", f"{flute} .average")


def main():
    with open_tab() as tab:
        tab.run_on_each_page(MICROPHONES + HURRY + SAME_KITES)
        tab.call("Emulation.setDeviceMetricsOverride", width=700, height=760, deviceScaleFactor=1, mobile=False)
        tab.visit(serve())
        expect_every_drawing(tab)
        tab.click(BEGIN)
        tab.set_volume(100)
        go_on(tab, "That's comfortable", "hum 1 of 8")
        expect_every_drawing(tab)
        pass_the_check_by_ear(tab)
        practice(tab)
        fly(tab)
        play_a_crosswind(tab)
        read_the_chart(tab)
        go_on(tab, "See my logbook", "Combined chart")
        read_the_chart(tab)


main()
