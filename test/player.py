"""What a player does on the page, in more than one of the scripts."""
import time

from microphones import listen, peaks

BEGIN = "My headphones are on"


def settle():
    time.sleep(0.8)  # The page ignores an answer that comes straight after the last step.


def add_a_listener(tab, name):
    tab.click("Add")
    tab.wait_for("document.activeElement.matches('dialog input')")
    tab.call("Input.insertText", text=name)
    tab.click("Save")
    settle()


def ask_for_a_crosswind(tab):
    for label in ("See my logbook", "Play a crosswind"):
        tab.click(label)
        settle()


def expect_the_hum(tab):
    tab.text_matching("Find a gentle volume")
    assert tab.run("document.querySelector('input').value") == "50"


def name_each_hum(tab):
    for number in range(1, 9):
        tab.text_matching(f"hum {number} of 8")
        left, right = peaks(listen(tab))
        assert (min(left, right) == 0 or left == right) and max(left, right) > 0.05, (left, right)
        tab.click("Both" if left == right else "Left" if left > right else "Right")


def pass_the_check_by_ear(tab):
    name_each_hum(tab)
    tab.text_matching("Your headphones passed")
    assert min(peaks(listen(tab))) > 0.002, "the wind should blow in both ears"
