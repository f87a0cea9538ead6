"""Plays the built page, for the scripts beside this file."""
import time

# Of all the wild caves, this one in the Abyss took the longest to make.
SLOWEST_TO_MAKE = 87

# This has 8,000 rains. Rains that grow nothing can go on for ever, but many hosts refuse a link
# that's much longer.
LONGEST_LINK = f"/?wild=abyss-999&rains={'1' * 7997}444"

HELPERS = """
  const button = text => [...document.querySelectorAll("button")].find(it => it.innerText.includes(text));
  const says = text => document.body.innerText.includes(text);
  const isOpen = title => says(title) && !!document.querySelector(".cloud");
  const refuseToCopy = () => {
    navigator.clipboard.writeText = navigator.clipboard.write = () => Promise.reject(new Error());
    document.execCommand = () => false;
  };
"""


def run(chromium, script):
    return chromium.run(f"{{ {HELPERS} {script} }}")


def wait_for(chromium, condition, what, limit=20, script=""):
    """Runs the script, and waits for the condition to hold within `limit` seconds of its start."""
    start = time.monotonic()
    run(chromium, script)
    assert chromium.becomes_true(f"{{ {HELPERS} {condition} }}"), f"{what} didn't happen"
    seconds = time.monotonic() - start
    print(f"{what}: {seconds:.2f} s")
    assert seconds < limit, f"{what} took too long"


def rain_on(chromium, cracks):
    for crack in cracks:
        run(chromium, f'document.querySelectorAll(".cloud")[{crack} - 1].click()')


def open_slowest_cave(chromium, limit):
    wait_for(chromium, f'isOpen("Abyss {SLOWEST_TO_MAKE}")', "the slowest cave's link", limit,
             f'location = "/?wild=abyss-{SLOWEST_TO_MAKE}"')


def open_longest_link(chromium):
    wait_for(chromium, 'says("came by a link") && says("8,000,000")', "the longest link", 10,
             f'location = "{LONGEST_LINK}"')


def open_caves(chromium):
    wait_for(chromium, 'says("Surprise me")', "Caves", script='button("Caves").click()')


def ask_for_abyss(chromium, number):
    open_caves(chromium)
    run(chromium, f"""
      document.querySelector(".segmented :last-child").click();
      const field = document.querySelector("dialog input");
      field.value = {number};
      field.dispatchEvent(new Event("input", {{ bubbles: true }}));
      field.form.requestSubmit();""")


def check_later_choice(chromium):
    """Chooses First Drip while a wild cave is awaited, and stays until that would have opened."""
    open_caves(chromium)
    run(chromium, 'button("First Drip").click()')
    time.sleep(4)
    assert run(chromium, 'isOpen("First Drip") && location.search == ""'), "the later choice lost"
