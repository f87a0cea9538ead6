#!/usr/bin/env python3
"""Resets Chromium's graphics, as a phone or a waking laptop can, and checks that the picture comes
back. A reset wipes every canvas, and a page test has no step that causes one."""
import sys

sys.dont_write_bytecode = True
from chromium import run_check, skip

# A copy is read, since Chromium takes a canvas that's often read off the graphics card.
HELPERS = """
  function isPainted(canvas) {
    const pen = new OffscreenCanvas(50, 50).getContext("2d");
    pen.drawImage(canvas, 0, 0, 50, 50);
    return pen.getImageData(0, 0, 50, 50).data.some(value => value > 0);
  }

  var wasReset = false;
  addEventListener("contextrestored", () => wasReset = true, true);
"""


def check(chromium):
    assert chromium.becomes_true('!!document.querySelector(".cloud")'), "the page didn't open"
    chromium.run(HELPERS)

    # With the list of caves open, every canvas that the page has is there.
    chromium.run('document.querySelector("hgroup + button").click()')
    assert chromium.becomes_true('!!document.querySelector("dialog canvas")'), "there's no list"
    is_whole = '[...document.querySelectorAll("canvas")].every(isPainted)'
    assert chromium.becomes_true(is_whole), "the picture wasn't painted"
    chromium.call("Browser.crashGpuProcess")
    if not chromium.becomes_true("wasReset"):
        skip("this Chromium's canvases outlast a reset of its graphics")
    assert chromium.becomes_true(is_whole), "a canvas is blank after the reset"


run_check(check)
