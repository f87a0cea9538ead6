#!/usr/bin/env python3
"""Holds back the download of the page's worker, as a weak signal can. A page test has no download
to hold."""
import contextlib
import http.server
import sys
import threading
import time

sys.dont_write_bytecode = True
from chromium import run_check
from player import (ask_for_abyss, check_later_choice, open_longest_link, open_slowest_cave,
                    rain_on, run, wait_for)

was_asked = threading.Event()
let_through = threading.Event()


class Stalling(http.server.SimpleHTTPRequestHandler):
    stalls_partway = False

    def do_GET(self):
        if "worker" not in self.path:
            return super().do_GET()
        with open(self.translate_path(self.path), "rb") as file:
            script = file.read()
        reply = (b"HTTP/1.0 200 OK\r\nContent-Type: text/javascript\r\nCache-Control: no-store\r\n"
                 b"Content-Length: %d\r\n\r\n%b" % (len(script), script))
        at_once = len(reply) // 2 if self.stalls_partway else 0
        was_asked.set()

        # The page may have stopped waiting.
        with contextlib.suppress(ConnectionError):
            self.wfile.write(reply[:at_once])
            let_through.wait()
            self.wfile.write(reply[at_once:])


def shows(years, ledger):
    figures = '[...document.querySelectorAll(".panel dd")].map(it => it.innerText)'
    return f'{figures}[2] == "{years}" && {figures}.slice(4).join(" ") == "{ledger}"'


def check_ways_in(chromium):
    """Each way into a wild cave, with the slowest cave to make and the longest link."""
    open_slowest_cave(chromium, 10)
    open_longest_link(chromium)
    ways = [
        ('location = "/?wild=shallow-7&rains=11112"', 'says("The stones have met")'),
        ('button("Next cave").click()', 'isOpen("Shallow 8")'),
        ('location = "/"', 'isOpen("Shallow 8") && performance.getEntries()[0].name.endsWith("/")'),
    ]
    for script, is_open in ways:
        wait_for(chromium, is_open, script, 10, script)

    ask_for_abyss(chromium, 1)
    wait_for(chromium, 'says("Making Abyss 1…") && !says("Surprise me")', "the wait for a cave")
    ask_for_abyss(chromium, 2)
    wait_for(chromium, 'isOpen("Abyss 2")', "a later choice", 10)


def check_game_of_link(chromium):
    wait_for(chromium, shows("5,000", "7 7 0"), "a link's game", 10,
             'location = "/?wild=deep-42&rains=11112"')
    assert was_asked.is_set(), "no download was held back"
    rain_on(chromium, "4")
    wait_for(chromium, shows("6,000", "9 9 0"), "a rain")


def check(chromium):
    wait_for(chromium, 'isOpen("First Drip")', "the first cave")
    for Stalling.stalls_partway in [False, True]:
        check_ways_in(chromium)

    # The end of the wait mustn't open a cave that's no longer wanted.
    ask_for_abyss(chromium, 3)
    wait_for(chromium, 'says("Making Abyss 3…") && !says("Surprise me")', "the wait for a cave")
    check_later_choice(chromium)

    check_game_of_link(chromium)
    saved = run(chromium, "localStorage.progress")
    let_through.set()
    time.sleep(3)
    assert run(chromium, shows("6,000", "9 9 0")), "the late download changed the game"
    assert run(chromium, "localStorage.progress") == saved, "the late download changed the save"
    ask_for_abyss(chromium, 4)
    wait_for(chromium, 'isOpen("Abyss 4")', "a cave once the signal is back", 10)

    # A worker that has come needs no second download, so there's no wait if the signal goes again.
    let_through.clear()
    was_asked.clear()
    ask_for_abyss(chromium, 5)
    wait_for(chromium, 'isOpen("Abyss 5")', "a cave from the same worker", 10)
    assert not was_asked.is_set(), "the worker was downloaded again"


run_check(check, Stalling)
