#!/usr/bin/env python3
"""Crashes the browser's graphics process, and checks that the map comes back as it was."""
import sys

sys.dont_write_bytecode = True
from helpers.chromium import open_tab

# This runs before the page does. It sets the pace of the frames' clock, and compares pictures.
PROBE = """
const probe = window.probe = { pace: 1, restored: 0 };
const realFrame = window.requestAnimationFrame.bind(window);
let clock = 0, lastFrame = 0;
window.requestAnimationFrame = callback => realFrame(now => {
  clock += (now - lastFrame) * probe.pace;
  lastFrame = now;
  callback(clock);
});
window.addEventListener('contextrestored', () => probe.restored++, true);

probe.frames = async count => { while (count--) await new Promise(realFrame) };

probe.pixels = () => {
  const map = document.querySelector('canvas');
  const pen = new OffscreenCanvas(map.width, map.height).getContext('2d');
  pen.drawImage(map, 0, 0);
  return pen.getImageData(0, 0, map.width, map.height).data;
};

// The dunes ease toward their depths, and stop a hair short. Fresh ones are exact, which moves a few
// pixels of their edges.
probe.isAsBefore = () => {
  const now = probe.pixels();
  let changed = 0;
  for (let at = 0; at < now.length; at++) changed += Math.abs(now[at] - probe.before[at]) > 24;
  return changed < now.length / 2000;
};

// A busy machine may not manage a frame in two seconds, so the page always gets a few.
probe.comesBack = async () => {
  const deadline = performance.now() + 2000;
  do {
    await probe.frames(3);
    if (probe.isAsBefore()) return true;
  } while (performance.now() < deadline);
  return false;
};
"""


def remember_map(tab):
    """Lets the dunes settle first."""
    tab.run("probe.pace = 100; probe.frames(20).then(() => { probe.pace = 1; probe.before = probe.pixels() })")
    assert tab.run("new Set(new Uint32Array(probe.before.buffer)).size") > 1000, "the map is blank"


def reset_graphics(tab):
    restored = tab.run("probe.restored")
    tab.ask_browser("Browser.crashGpuProcess")
    tab.wait_until(f"probe.restored > {restored}")


def expect_map_back(tab, when):
    words = tab.text("main")
    reset_graphics(tab)
    assert tab.run("probe.comesBack()"), f"the map didn't come back {when}"
    assert tab.text("main") == words, f"the season was disturbed {when}"


with open_tab("--disable-gpu-process-crash-limit", "--force-prefers-reduced-motion") as tab:
    tab.visit("/?season=1", PROBE)
    tab.wait_until("document.querySelector('.to-beat p')")
    tab.click("#open-the-inn")
    tab.wait_until("document.querySelector('[aria-label=Pause]')")
    tab.click("[aria-label=Pause]")
    remember_map(tab)
    expect_map_back(tab, "in a pause")
    expect_map_back(tab, "a second time")

    tab.click("[aria-label=Resume]")
    tab.click("[aria-label=Hurry]")
    tab.run("probe.pace = 100")
    tab.wait_until("document.querySelector('.time-lapse')", seconds=600)
    assert tab.text("hgroup p") == "Season 1: 90 stars of 165"

    remember_map(tab)
    expect_map_back(tab, "in the time-lapse")
    tab.click("[role=switch]")
    remember_map(tab)
    expect_map_back(tab, "for the inn left alone")
