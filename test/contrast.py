#!/usr/bin/env python3
"""Measures what can be seen in pictures of the built site, which page tests can't look at."""
import collections
import json

from chromium import open_tab, serve, settle

FILL_THE_STORAGE = """
for (let text = "x".repeat(1 << 22), i = 0; text; )
  try { localStorage.setItem("filler" + i++, text) } catch { text = text.slice(0, text.length >> 1) }
"""


def contrast(one, other):
    """WCAG's ratio, from 1 to 21."""
    def luminance(color):
        linear = [c / 255 / 12.92 if c <= 10 else ((c / 255 + 0.055) / 1.055) ** 2.4 for c in color]
        return 0.2126 * linear[0] + 0.7152 * linear[1] + 0.0722 * linear[2]
    darker, lighter = sorted([luminance(one), luminance(other)])
    return (lighter + 0.05) / (darker + 0.05)


def expect_readable(tab, words):
    box = tab.wait_for(f"""(() => {{
        const texts = document.createTreeWalker(document.body, NodeFilter.SHOW_TEXT), range = new Range();
        while (texts.nextNode())
          if (texts.currentNode.data.startsWith({json.dumps(words)})) {{
            range.selectNode(texts.currentNode);
            const box = range.getBoundingClientRect();
            if (box.width > 1) return [box.x + scrollX, box.y + scrollY, Math.min(box.width, 80), box.height];
          }}
    }})()""")
    colors = collections.Counter(color for row in tab.picture(*box, scale=3) for color in row)
    background = colors.most_common(1)[0][0]
    ratio = max(contrast(color, background) for color in colors)
    print(f"{words}: {ratio:.1f} to 1")
    assert ratio >= 4.5, words


def add_a_listener(tab):
    tab.click("Add")
    tab.wait_for("document.activeElement.matches('dialog input')")
    tab.call("Input.insertText", text="Ana")
    tab.click("Save")
    settle()


def read_the_warning(tab):
    tab.run(FILL_THE_STORAGE)
    add_a_listener(tab)
    expect_readable(tab, "Your changes couldn't be saved on this device.")
    expect_readable(tab, "Dismiss")


def read_a_notice_of_stets(tab):
    """These are drawn outside the night, and follow the device's theme."""
    tab.run("crypto.randomUUID = crypto.getRandomValues = null")
    tab.click("My headphones are on")
    tab.text_matching("Find a gentle volume")
    settle()
    tab.click("That's comfortable")
    expect_readable(tab, "Something went wrong.")
    expect_readable(tab, "Dismiss")


def set_theme(tab, theme):
    tab.call("Emulation.setEmulatedMedia", features=[{"name": "prefers-color-scheme", "value": theme}])


def main():
    with open_tab() as tab:
        address = serve()
        for theme in ("light", "dark"):
            set_theme(tab, theme)
            for read in (read_a_notice_of_stets, read_the_warning):
                tab.visit(address)
                read(tab)


if __name__ == "__main__":
    main()
