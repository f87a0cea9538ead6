#!/usr/bin/env python3
"""Follows the live regions of the built page on a phone's screen, as a screen reader does, and
checks that news is told once. A page test sees what a region holds, but not what changed in it."""
import sys

sys.dont_write_bytecode = True
from chromium import run_check

# A status or an alert is read out whole after any change, unless it says that it isn't atomic.
LISTEN = """
  var heard = [];
  new MutationObserver(changes => {
    const told = new Set();
    for (const change of changes) {
      for (const node of change.type == "characterData" ? [change.target] : change.addedNodes) {
        const element = node instanceof Element ? node : node.parentElement;
        const region = element?.closest("[role=status], [role=alert], [aria-live]");
        if (region) told.add(region.ariaAtomic == "false" ? node : region);
      }
    }
    for (const node of told) heard.push(node.textContent);
  }).observe(document.body, { subtree: true, childList: true, characterData: true });

  var press = key =>
    document.querySelector("main").dispatchEvent(new KeyboardEvent("keydown", { key, bubbles: true }));
  var pointAt = crack =>
    document.querySelectorAll(".cloud")[crack - 1].dispatchEvent(new PointerEvent("pointerenter"));
"""

STEPS = [
    ('press("3"); press("3"); press("3")', "The bats are shut in"),
    ('press("h")', "This cave can't be won from here."),
    ('press("r")', "Restarted. Undo brings back 3 rains."),
    ('press("h")', "Try crack 1."),
    ("pointAt(2)", "Crack 2 brings"),
    ("pointAt(3)", "Crack 3 brings"),
]


def check(chromium):
    chromium.call("Emulation.setDeviceMetricsOverride", chromium.tab,
                  width=360, height=640, deviceScaleFactor=1, mobile=True)
    assert chromium.becomes_true('!!document.querySelector(".cloud")'), "the page didn't open"
    chromium.run(LISTEN)
    for script, words in STEPS:
        chromium.run(script)
        assert chromium.becomes_true(f'heard.join().includes("{words}")'), f"not heard: {words}"
    heard = chromium.run('heard.join("|")')
    for _, words in STEPS:
        assert heard.count(words) == 1, f"{words} was heard more than once: {heard}"


run_check(check)
