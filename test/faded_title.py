#!/usr/bin/env -S python3 -B
"""The title gives way to a notice, and is back as soon as the notice's × is clicked."""
from chromium import open_bay


def title_opacities(tab):
    return tab.run("all('h1, .hint').map(element => +getComputedStyle(element).opacity)")


with open_bay() as tab:
    tab.resize(400, 500, font=16)
    assert title_opacities(tab) == [1, 1]

    tab.run("press('Start over'); sailUntil(() => one('.toast'))")
    assert title_opacities(tab) == [0, 0]

    tab.run("press('×'); redraw()")
    assert title_opacities(tab) == [1, 1]
