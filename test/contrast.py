#!/usr/bin/env python3
"""Checks that the warning of a failed save, and Stet's own notices, can be read.

In pictures of the built site, on a light device and a dark one, their words have to stand out by
4.5 to 1.
"""
import collections
import json

from chromium import open_tab, serve
from pictures import contrast
from player import BEGIN, add_a_listener, settle

FILL_THE_STORAGE = """
for (let text = "x".repeat(1 << 22), i = 0; text; )
  try { localStorage.setItem("filler" + i++, text) } catch { text = text.slice(0, text.length >> 1) }
"""


def expect_readable(tab, words):
    box = tab.wait_for(f"""(() => {{
        const texts = document.createTreeWalker(document.body, NodeFilter.SHOW_TEXT), range = new Range();
        while (texts.nextNode())
          if (texts.currentNode.data.startsWith({json.dumps(words)})) {{
            range.selectNode(texts.currentNode);
            const box = range.getBoundingClientRect();
            if (box.width > 1) return [box.x + scrollX, box.y + scrollY, Math.min(box.width, 80), box.height];
          }}
    }})()""")
    colors = collections.Counter(color for row in tab.picture(*box, scale=3) for color in row)
    background = colors.most_common(1)[0][0]
    ratio = max(contrast(color, background) for color in colors)
    print(f"{words}: {ratio:.1f} to 1")
    assert ratio >= 4.5, words


def read_the_warning(tab):
    tab.run(FILL_THE_STORAGE)
    add_a_listener(tab, "Ana")
    expect_readable(tab, "Your changes couldn't be saved on this device.")
    expect_readable(tab, "Dismiss")


def read_a_notice_of_stets(tab):
    """These are drawn outside the night, and follow the device's theme."""
    tab.run("crypto.randomUUID = crypto.getRandomValues = null")
    tab.click(BEGIN)
    tab.text_matching("Find a gentle volume")
    settle()
    tab.click("That's comfortable")
    expect_readable(tab, "Something went wrong.")
    expect_readable(tab, "Dismiss")


def main():
    with open_tab() as tab:
        address = serve()
        for theme in ("light", "dark"):
            tab.set_theme(theme)
            for read in (read_a_notice_of_stets, read_the_warning):
                tab.visit(address)
                read(tab)


main()
