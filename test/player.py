"""Plays the built page, for the scripts beside this file."""
import time

HELPERS = """
  const button = text => [...document.querySelectorAll("button")].find(it => it.innerText.includes(text));
  const says = text => document.body.innerText.includes(text);
  const isOpen = title => says(title) && !!document.querySelector(".cloud");
  const refuseToCopy = () => {
    navigator.clipboard.writeText = navigator.clipboard.write = () => Promise.reject(new Error());
    document.execCommand = () => false;
  };
"""


def run(chromium, script):
    return chromium.run(f"{{ {HELPERS} {script} }}")


def wait_for(chromium, condition, what, limit=20, script=""):
    """Runs the script, and waits for the condition to hold within `limit` seconds of its start."""
    start = time.monotonic()
    run(chromium, script)
    assert chromium.becomes_true(f"{{ {HELPERS} {condition} }}"), f"{what} didn't happen"
    seconds = time.monotonic() - start
    print(f"{what}: {seconds:.2f} s")
    assert seconds < limit, f"{what} took too long"


def ask_for_abyss(chromium, number):
    wait_for(chromium, 'says("Surprise me")', "Caves", script='button("Caves").click()')
    run(chromium, f"""
      document.querySelector(".segmented :last-child").click();
      const field = document.querySelector("dialog input");
      field.value = {number};
      field.dispatchEvent(new Event("input", {{ bubbles: true }}));
      field.form.requestSubmit();""")
