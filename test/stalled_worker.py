#!/usr/bin/env python3
"""Holds back the download of the page's worker, as a weak signal can. A page test has no download
to hold."""
import http.server
import sys
import threading
import time

sys.dont_write_bytecode = True
from chromium import run_check
from player import run, wait_for

was_asked = threading.Event()
let_through = threading.Event()


class Stalling(http.server.SimpleHTTPRequestHandler):
    def do_GET(self):
        if "worker" in self.path:
            was_asked.set()
            let_through.wait()
        try:
            super().do_GET()
        except ConnectionError:
            pass  # The page has stopped waiting.


def shows(years, ledger):
    figures = '[...document.querySelectorAll(".panel dd")].map(it => it.innerText)'
    return f'{figures}[2] == "{years}" && {figures}.slice(4).join(" ") == "{ledger}"'


def check(chromium):
    wait_for(chromium, 'isOpen("First Drip")', "the first cave")
    wait_for(chromium, shows("5,000", "7 7 0"), "a link's game", 10,
             'location = "/?wild=deep-42&rains=11112"')
    assert was_asked.is_set(), "no download was held back"
    wait_for(chromium, shows("6,000", "9 9 0"), "a rain",
             script='document.querySelectorAll(".cloud")[3].click()')
    let_through.set()
    time.sleep(3)
    assert run(chromium, shows("6,000", "9 9 0")), "the late download changed the game"


run_check(check, Stalling)
