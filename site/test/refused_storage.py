#!/usr/bin/env -S python3 -B
"""A book that the browser won't read is never called blank, or written over."""
import itertools
import os

from chromium import Host, Tab, new_browser

UNREAD = "The saved book couldn't be read"

# The browser refuses its storage until the test sets `isRefusing` to false.
REFUSE = """
  window.isRefusing = !sessionStorage.hasRefused
  sessionStorage.hasRefused = true
  const open = IDBFactory.prototype.open
  IDBFactory.prototype.open = function (...names) {
    if (isRefusing) throw new DOMException('Refused', 'UnknownError')
    return open.apply(this, names)
  }
"""

PARTS = ["areas/", "readings/", "positions/"]

# The browser refuses to read the parts of the book that are in `refused`.
REFUSE_PARTS = """
  window.refused = %r
  for (const name of ['get', 'getAll']) {
    const read = IDBObjectStore.prototype[name]
    IDBObjectStore.prototype[name] = function (key, ...rest) {
      if (refused.some(part => `${key?.lower ?? key}`.startsWith(part))) {
        throw new DOMException('Refused', 'UnknownError')
      }
      return read.call(this, key, ...rest)
    }
  }
"""

# Storage works again, and she fills in and presses all that's offered, and all that follows from
# that, short of a reload. This gives the writes that the page has tried meanwhile.
PRESS_EVERYTHING = """(async () => {
  refused = []
  const writes = [], pressed = new Set()
  for (const [type, name] of [
    [IDBObjectStore, 'put'], [IDBObjectStore, 'add'], [IDBObjectStore, 'delete'],
    [IDBObjectStore, 'clear'], [Storage, 'setItem'], [Storage, 'removeItem'],
  ]) type.prototype[name] = () => { writes.push(name) }

  while (writes.length == 0) {
    for (const field of document.querySelectorAll('dialog input')) {
      field.value = '12'
      field.dispatchEvent(new Event('input', {bubbles: true}))
    }
    await new Promise(resolve => setTimeout(resolve, 300))
    const next = [...document.querySelectorAll('button:enabled')]
      .findLast(it => !pressed.has(it) && !['Reload', 'Dismiss'].includes(it.ariaLabel ?? it.innerText))
    if (!next) break
    pressed.add(next)
    if (next.innerText != 'How it works') next.click()
  }
  return writes
})()"""


def correct_an_example(browser, address):
    tab = Tab(browser, address)
    tab.click("Correct 48° → 331° at Last Bluff")
    tab.type("#old-dip", "55")
    tab.click("Save")
    tab.wait_until("""!!document.querySelector('[aria-label="Correct 55° → 331° at Last Bluff"]')""")
    tab.close()


def a_correction_outlasts_a_refusal(browser, address):
    correct_an_example(browser, address)
    tab = Tab(browser, address, REFUSE)
    tab.wait_until("!!document.querySelector('main')")
    assert UNREAD in tab.text() and "blank" not in tab.text(), tab.text()

    tab.run("isRefusing = false")
    tab.click("Reload")
    tab.click("Correct 55° → 331° at Last Bluff")


def a_first_visit_that_is_refused_gets_the_examples_later(browser, address):
    tab = Tab(browser, address, REFUSE)
    tab.wait_for(UNREAD)
    tab.reload()
    tab.wait_for("43 readings at 19 outcrops")


def expect_it_left_alone(tab, case):
    writes = tab.run(PRESS_EVERYTHING)
    assert writes == [], f"{case}: the page tried to {writes}"
    assert UNREAD in tab.text() and "blank" not in tab.text(), f"{case}: {tab.text()}"


def nothing_is_written_whichever_parts_are_refused(browser, address):
    correct_an_example(browser, address)
    for count in [1, 2, 3]:
        for parts in itertools.combinations(PARTS, count):
            tab = Tab(browser, address, REFUSE_PARTS % list(parts))
            tab.wait_until("!!document.querySelector('main')")
            expect_it_left_alone(tab, parts)
            tab.close()


def nothing_is_written_once_another_tabs_save_is_refused(browser, address):
    correct_an_example(browser, address)
    other = Tab(browser, address)
    for i, begun in enumerate([
        ["Delete 55° → 331° at Last Bluff"],  # That leaves an Undo.
        ["This area", "Rename area"],
        ["This area", "Delete area"],
    ]):
        tab = Tab(browser, address, REFUSE_PARTS % [])
        for label in begun:
            tab.click(label)
        tab.wait_until_saved()
        tab.run(f"refused = {PARTS}")
        other.log(f"Crag {i}")
        tab.wait_for(UNREAD)
        expect_it_left_alone(tab, begun)
        tab.close()


def what_could_not_be_saved_can_still_be_exported(browser, address):
    tab = Tab(browser, address, REFUSE_PARTS % [])
    tab.wait_for("43 readings")
    tab.wait_until_saved()
    tab.run(f"refused = {PARTS}; IDBObjectStore.prototype.put = () => {{ throw new Error() }}")
    tab.log("Crag")
    Tab(browser, address).log("Ford")
    tab.wait_for(UNREAD)
    assert "Crag" in tab.download("Export Kestrel Ridge")


host = Host(os.environ["SITE"])
host.start()
for test in [
    a_correction_outlasts_a_refusal,
    a_first_visit_that_is_refused_gets_the_examples_later,
    nothing_is_written_whichever_parts_are_refused,
    nothing_is_written_once_another_tabs_save_is_refused,
    what_could_not_be_saved_can_still_be_exported,
]:
    with new_browser() as browser:
        test(browser, host.address)
