#!/usr/bin/env python3
"""On each screen, the map comes back as it was, whichever of the page's canvases the browser wipes."""
import sys

sys.dont_write_bytecode = True
from helpers.chromium import open_tab

# This runs before the page does. It sets the pace of the frames, notes each canvas and compares pictures.
PROBE = """
const probe = window.probe = { pace: 1, restored: 0, canvases: new Set(), shown: null };
const realFrame = window.requestAnimationFrame.bind(window);
let clock = 0, lastFrame = 0;
window.requestAnimationFrame = callback => realFrame(async now => {
  if (probe.shown) await probe.shown;
  clock += (now - lastFrame) * probe.pace;
  lastFrame = now;
  callback(clock);
});
window.addEventListener('contextrestored', () => probe.restored++, true);

const realDraw = CanvasRenderingContext2D.prototype.drawImage;
CanvasRenderingContext2D.prototype.drawImage = function (layer, ...place) {
  probe.canvases.add(this.canvas).add(layer);
  realDraw.call(this, layer, ...place);
};

// The browser takes canvases and gives them back one by one. This does so with one of those that the
// picture is made from, and gives false if there aren't that many.
probe.wipe = async index => {
  probe.canvases.clear();
  await probe.frames(3);
  const canvas = [...probe.canvases][index];
  if (!canvas) return false;
  canvas.getContext('2d').reset();
  for (const name of ['contextlost', 'contextrestored']) canvas.dispatchEvent(new Event(name));
  return true;
};

probe.frames = async count => { while (count--) await new Promise(realFrame) };

probe.pixels = () => {
  const map = document.querySelector('canvas');
  const pen = new OffscreenCanvas(map.width, map.height).getContext('2d');
  pen.drawImage(map, 0, 0);
  return pen.getImageData(0, 0, map.width, map.height).data;
};

// The dunes ease toward their depths and stop a hair short, so fresh ones may differ by a shade.
probe.isAsBefore = () => probe.pixels().every((value, at) => Math.abs(value - probe.before[at]) <= 24);

// A busy machine may not manage a frame in two seconds, so the page always gets a few.
probe.comesBack = async () => {
  const deadline = performance.now() + 2000;
  do {
    await probe.frames(3);
    if (probe.isAsBefore()) return true;
  } while (performance.now() < deadline);
  return false;
};
"""


def remember_map(tab):
    """Lets the dunes settle first."""
    tab.run("probe.pace = 100; probe.frames(20).then(() => { probe.pace = 1; probe.before = probe.pixels() })")
    assert tab.run("new Set(new Uint32Array(probe.before.buffer)).size") > 1000, "the map is blank"


def reset_graphics(tab):
    restored = tab.run("probe.restored")
    tab.ask_browser("Browser.crashGpuProcess")
    tab.wait_until(f"probe.restored > {restored}")


def season_in_words(tab):
    """Leaves out tooltips and the ending's saved figures, which come in their own time."""
    return tab.run("""[...document.querySelectorAll('header, .land, [aria-label^=Places], hgroup')]
        .map(part => part.textContent)""")


def expect_map_back(tab, when):
    words = season_in_words(tab)
    reset_graphics(tab)
    assert tab.run("probe.comesBack()"), f"the map didn't come back {when}"

    wiped = 0
    while tab.run(f"probe.wipe({wiped})"):
        assert tab.run("probe.comesBack()"), f"the map didn't come back {when}, without canvas {wiped}"
        wiped += 1
    assert wiped > 1 and season_in_words(tab) == words, f"the season was disturbed {when}"


with open_tab("--disable-gpu-process-crash-limit", "--force-prefers-reduced-motion") as tab:
    tab.visit("/?season=1", PROBE)
    tab.wait_until("document.querySelector('.to-beat p')")
    remember_map(tab)
    expect_map_back(tab, "on the welcome")

    # The frames go on with no time between them, so that play has a picture to compare.
    tab.run("probe.pace = 0")
    tab.click("#open-the-inn")
    tab.wait_until("document.querySelector('[aria-label=Pause]')")
    expect_map_back(tab, "in play")

    tab.click("[aria-label=Pause]")
    remember_map(tab)
    expect_map_back(tab, "in a pause")
    expect_map_back(tab, "a second time")

    # A hidden tab has no frames, so it misses the time for which the canvas was away.
    tab.run("void (probe.shown = new Promise(show => probe.show = show))")
    reset_graphics(tab)
    tab.run("probe.show(); probe.shown = null")
    assert tab.run("probe.comesBack()"), "the map didn't come back in a tab that was hidden"

    tab.click("[aria-label=Resume]")
    tab.click("[aria-label=Hurry]")
    reset_graphics(tab)
    tab.run("probe.pace = 100")
    tab.wait_until("document.querySelector('.time-lapse')", seconds=600)
    assert tab.text("hgroup p") == "Season 1: 90 stars of 165"

    remember_map(tab)
    expect_map_back(tab, "in the time-lapse")
    tab.click("[role=switch]")
    remember_map(tab)
    expect_map_back(tab, "for the inn left alone")
