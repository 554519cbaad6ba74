"""Compares pictures of the lid, to find what's drawn over what."""
import json

# The last number is the screen's pixels to each of the page's.
DESK, PHONE = (1280, 900, 1), (390, 800, 2)

# The pictures stay in the page, which can decode them.
KEEP = """(async (name, png) => {
  const bytes = Uint8Array.from(atob(png), it => it.charCodeAt(0))
  const image = await createImageBitmap(new Blob([bytes]))
  const canvas = new OffscreenCanvas(image.width, image.height).getContext("2d")
  canvas.drawImage(image, 0, 0)
  const pixels = new Uint32Array(canvas.getImageData(0, 0, image.width, image.height).data.buffer)
  const isSolid = index => pixels[index] >>> 24 === 255

  // An edge is smoothed differently from one picture to the next, so it doesn't count as inside.
  const isInside = index => [0, -1, 1, -image.width, image.width].every(by => isSolid(index + by))
  window[name] = { pixels, isSolid, isInside }
})"""
RESTYLE = """(rules => {
  const sheet = new CSSStyleSheet()
  sheet.replaceSync(rules)
  document.adoptedStyleSheets = [sheet]
})"""

# A layer in 3D is resampled, by a fraction of a pixel that depends on what's in it.
FLAT = """.rig { perspective: none !important } .carton { transform-style: flat !important }
    .front { display: none !important }"""


def resize(tab, screen):
    width, height, ratio = screen
    tab.call("Emulation.setDeviceMetricsOverride",
             width=width, height=height, deviceScaleFactor=ratio, mobile=False)


def settle(tab):
    tab.expect("document.querySelector('[data-leaning]') === null", True)
    tab.run("for (const animation of document.getAnimations()) animation.finish()")


def keep(tab, name, rules=""):
    """Takes a picture of the lid, with these styles added."""
    tab.call("Emulation.setDefaultBackgroundColorOverride", color=dict(r=0, g=0, b=0, a=0))
    tab.run(f"{RESTYLE}({json.dumps(FLAT + rules)})")
    lid = tab.run("document.querySelector('#pencil').getBoundingClientRect().toJSON()")
    png = tab.call("Page.captureScreenshot", clip={**lid, "scale": 1}, optimizeForSpeed=True)
    tab.run(f"{RESTYLE}('')")
    tab.call("Runtime.evaluate", expression=f"{KEEP}('{name}', '{png['data']}')", awaitPromise=True)


def alone(parts):
    return f"""html, body {{ background: none !important }}
        body * {{ visibility: hidden }}
        :is({parts}), :is({parts}) * {{ visibility: visible !important }}"""


def expect_none(tab, among, condition, message):
    """The condition mustn't hold at the `index` of any pixel that `among` picks."""
    found, total = tab.run(f"""{{
      const picked = [...ink.pixels.keys()].filter({among});
      [picked.filter(index => {condition}).length, picked.length]
    }}""")
    assert total > 0, f"{message}, since nothing is drawn"
    assert found == 0, f"{message}, at {found / total:.1%} of the pixels"


def expect_plain(tab, parts, where, rules=""):
    """Nothing may be drawn over these parts. They're painted one color, so that anything shows."""
    rules += f":is({parts}), :is({parts}) * {{ fill: #f0f !important; stroke: #f0f !important }}"
    settle(tab)
    keep(tab, "whole", rules)
    keep(tab, "ink", alone(parts) + rules)
    expect_none(tab, "ink.isInside", "whole.pixels[index] !== ink.pixels[index]",
                f"{where}: {parts} can't be seen")


def expect_apart(tab, parts, others, where, rules=""):
    """Whichever is on top, none of these parts may be drawn where one of the others is."""
    settle(tab)
    keep(tab, "others", alone(others) + rules)
    keep(tab, "ink", alone(parts) + rules)
    expect_none(tab, "ink.isSolid", "others.isInside(index)", f"{where}: {parts} lies on {others}")
