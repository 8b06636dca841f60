#!/usr/bin/env -S python3 -B
"""A book that the browser won't read is never called blank, or written over."""
import os

from chromium import Host, Tab, new_browser

UNREAD = "The saved book couldn't be read"

# The browser refuses its storage until the test sets `isRefusing` to false.
REFUSE = """
  window.isRefusing = !sessionStorage.hasRefused
  sessionStorage.hasRefused = true
  const open = IDBFactory.prototype.open
  IDBFactory.prototype.open = function (...names) {
    if (isRefusing) throw new DOMException('Refused', 'UnknownError')
    return open.apply(this, names)
  }
"""


def correct_an_example(browser, address):
    tab = Tab(browser, address)
    tab.click("Correct 48° → 331° at Last Bluff")
    tab.type("#old-dip", "55")
    tab.click("Save")
    tab.wait_until("""!!document.querySelector('[aria-label="Correct 55° → 331° at Last Bluff"]')""")
    tab.close()


def a_correction_outlasts_a_refusal(browser, address):
    correct_an_example(browser, address)
    tab = Tab(browser, address, REFUSE)
    tab.wait_until("!!document.querySelector('main')")
    assert UNREAD in tab.text() and "blank" not in tab.text(), tab.text()

    tab.run("isRefusing = false")
    tab.click("Reload")
    tab.click("Correct 55° → 331° at Last Bluff")


def a_first_visit_that_is_refused_gets_the_examples_later(browser, address):
    tab = Tab(browser, address, REFUSE)
    tab.wait_for(UNREAD)
    tab.reload()
    tab.wait_for("43 readings at 19 outcrops")


host = Host(os.environ["SITE"])
host.start()
for test in [
    a_correction_outlasts_a_refusal,
    a_first_visit_that_is_refused_gets_the_examples_later,
]:
    with new_browser() as browser:
        test(browser, host.address)
