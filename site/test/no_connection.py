#!/usr/bin/env -S python3 -B
"""The built page opens without its host, and a newer version replaces it without losing a thing."""
import os
import pathlib
import shutil
import tempfile

from chromium import Host, Tab, new_browser

OLD_WORDS, NEW_WORDS = "Log each day's dips", "Log each night's dips"

IS_KEPT = "navigator.serviceWorker.getRegistration().then(it => it?.active?.state == 'activated')"


def release_a_newer_version(site):
    """Changes some words, and so the scripts' names, as a build would."""
    scripts = {path.name: f"{path.stem}2.js" for path in site.glob("assets/*.js")}
    for path in [*site.rglob("*.js"), *site.rglob("*.html")]:
        text = path.read_text().replace(OLD_WORDS, NEW_WORDS)
        for old, new in scripts.items():
            text = text.replace(old, new)
        path.unlink()
        path.with_name(scripts.get(path.name, path.name)).write_text(text)


def open_at_camp(browser, address):
    tab = Tab(browser, address)
    tab.wait_for("Rock Tilt Field Book")
    tab.wait_until("[...document.images].every(it => it.naturalWidth > 0)")
    return tab


with tempfile.TemporaryDirectory() as folder, new_browser() as browser:
    site = pathlib.Path(shutil.copytree(os.environ["SITE"], f"{folder}/site"))
    host = Host(site)
    host.start()
    tab = Tab(browser, host.address)
    tab.click("New area")
    tab.type("dialog input", "Eagle Pass")
    tab.click("Save")
    tab.log("Crag")
    tab.wait_until(IS_KEPT)
    tab.close()

    host.stop()
    tab = open_at_camp(browser, host.address)
    tab.wait_for("1 reading at 1 outcrop")
    tab.log("Ford")
    assert "Crag" in tab.download("Export CSV")
    tab.click("How it works")
    tab.wait_for("One outcrop, one vote")
    tab.click("Close")

    # The newer version arrives by way of another tab, while a reading is half typed in this one.
    tab.type("#new-outcrop", "Tarn")
    tab.type("#new-dip", "35")
    release_a_newer_version(site)
    host.start()
    other = Tab(browser, host.address)
    other.wait_for(NEW_WORDS)
    other.wait_for("2 readings at 2 outcrops")
    other.wait_until("navigator.serviceWorker.ready.then(it => it.update()).then(it => !it.installing)")

    tab.type("#new-bearing", "90")
    tab.click("Add reading")
    tab.wait_for("Logged 35° → 090° at Tarn.")
    assert browser.questions == []
    tab.close()
    other.close()

    host.stop()
    tab = open_at_camp(browser, host.address)
    tab.wait_for(NEW_WORDS)
    tab.wait_for("3 readings at 3 outcrops")
