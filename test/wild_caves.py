#!/usr/bin/env python3
"""Times wild caves in the built page, with a real worker and a real clock, which page tests don't
have. It also tries a browser that refuses the clipboard, and one that can't load the worker."""
import sys

sys.dont_write_bytecode = True
from chromium import run_check
from player import (SLOWEST_TO_MAKE, ask_for_abyss, check_later_choice, open_longest_link,
                    open_slowest_cave, rain_on, run, wait_for)

# Of 7,500 random games in the Abyss, this one took the longest to give a hint in.
SLOWEST_HINT, SLOWEST_RAINS = 637, "5153223"


def check_games(chromium):
    wait_for(chromium, 'isOpen("Shallow 7")', "a plain link", script='location = "/?wild=shallow-7"')
    rain_on(chromium, "11112")
    shows_link = 'says(location.origin + "/?wild=shallow-7&rains=11112") && !says("Game copied")'
    wait_for(chromium, shows_link, "showing a game's link",
             script='refuseToCopy(); button("Copy game").click()')
    wait_for(chromium, '!says("rains=")', "dropping a link that's out of date",
             script='button("Undo").click()')
    open_longest_link(chromium)


def check(chromium):
    wait_for(chromium, 'isOpen("First Drip")', "the first cave")
    open_slowest_cave(chromium, 3)
    wait_for(chromium, f'says(location.href) && !says("Link copied")', "showing the link",
             script='refuseToCopy(); button("Copy link").click()')
    check_games(chromium)

    ask_for_abyss(chromium, SLOWEST_HINT)
    wait_for(chromium, f'isOpen("Abyss {SLOWEST_HINT}")', "another cave", 3)
    wait_for(chromium, 'says("Try crack")', "its first hint", 1, 'button("Hint").click()')
    rain_on(chromium, SLOWEST_RAINS)
    wait_for(chromium, 'says("be won from here")', "the slowest hint", 1, 'button("Hint").click()')

    # The page can only say this if it isn't busy making the cave.
    ask_for_abyss(chromium, SLOWEST_TO_MAKE)
    assert run(chromium, 'says("Making Abyss")'), "the page didn't say that it was making a cave"
    check_later_choice(chromium)

    run(chromium, """
      const moves = {};
      for (const depth of ["shallow", "deep", "abyss"]) {
        for (let number = 1; number <= 999; number++) moves[`${depth}-${number}`] = [0, 1, 2];
      }
      localStorage.progress = JSON.stringify({ current: "ladder", moves });
      location.reload();""")
    wait_for(chromium, 'isOpen("The Ladder")', "a reload with every cave played")
    wait_for(chromium, 'document.querySelectorAll(".wild li").length == 2997 && says("Surprise me")',
             "Caves with every cave played", 2, 'button("Caves").click()')

    chromium.call("Network.enable", chromium.tab)
    chromium.call("Network.setCacheDisabled", chromium.tab, cacheDisabled=True)
    chromium.call("Network.setBlockedURLs", chromium.tab, urls=["*"])
    wait_for(chromium, 'isOpen("Deep 42") && says("3,000")', "a cave while offline",
             script='button("Deep 42\\n").click()')


run_check(check)
