"""Compares pictures of the lid, to find what's drawn over what."""
import json

# The last number is the screen's pixels to each of the page's.
DESK, PHONE = (1280, 900, 1), (390, 800, 2)

# The pictures stay in the page, which can decode them.
KEEP = """(async (name, png) => {
  const bytes = Uint8Array.from(atob(png), it => it.charCodeAt(0))
  const image = await createImageBitmap(new Blob([bytes]))
  const canvas = new OffscreenCanvas(image.width, image.height).getContext("2d")
  canvas.drawImage(image, 0, 0)
  window[name] = new Uint32Array(canvas.getImageData(0, 0, image.width, image.height).data.buffer)
})"""
RESTYLE = """(rules => {
  const sheet = new CSSStyleSheet()
  sheet.replaceSync(rules)
  document.adoptedStyleSheets = [sheet]
})"""
IS_SOLID = "(pixel => pixel >>> 24 === 255)"

# A layer in 3D is resampled, by a fraction of a pixel that depends on what's in it.
FLAT = """.rig { perspective: none !important } .carton { transform-style: flat !important }
    .front { display: none !important }"""


def resize(tab, screen):
    width, height, ratio = screen
    tab.call("Emulation.setDeviceMetricsOverride",
             width=width, height=height, deviceScaleFactor=ratio, mobile=False)


def settle(tab):
    tab.expect("document.querySelector('[data-leaning]') === null", True)
    tab.run("for (const animation of document.getAnimations()) animation.finish()")


def keep(tab, name, rules=""):
    """Takes a picture of the lid, with these styles added."""
    tab.call("Emulation.setDefaultBackgroundColorOverride", color=dict(r=0, g=0, b=0, a=0))
    tab.run(f"{RESTYLE}({json.dumps(FLAT + rules)})")
    lid = tab.run("document.querySelector('#pencil').getBoundingClientRect().toJSON()")
    png = tab.call("Page.captureScreenshot", clip={**lid, "scale": 1}, optimizeForSpeed=True)
    tab.run(f"{RESTYLE}('')")
    tab.call("Runtime.evaluate", expression=f"{KEEP}('{name}', '{png['data']}')", awaitPromise=True)


def alone(parts):
    return f"""html, body {{ background: none !important }}
        body * {{ visibility: hidden }}
        :is({parts}), :is({parts}) * {{ visibility: visible !important }}"""


def share_of_ink(tab, parts, condition, rules=""):
    """The share of the parts' solid pixels at whose `index` the condition holds."""
    keep(tab, "ink", alone(parts) + rules)
    found, total = tab.run(f"""{{
      const solid = [...ink.keys()].filter(index => {IS_SOLID}(ink[index]));
      [solid.filter(index => {condition}).length, solid.length]
    }}""")
    assert total > 0, f"nothing is drawn for {parts}"
    return found / total


def expect_plain(tab, parts, where, rules=""):
    """These parts have to look just as they would with nothing else on the page."""
    settle(tab)
    keep(tab, "whole", rules)
    share = share_of_ink(tab, parts, "whole[index] !== ink[index]", rules)
    assert share == 0, f"{where}: {share:.1%} of {parts} is hidden"


def expect_apart(tab, parts, others, where, rules=""):
    """Whichever is on top, none of these parts may be drawn where one of the others is."""
    settle(tab)
    keep(tab, "others", alone(others) + rules)
    share = share_of_ink(tab, parts, f"{IS_SOLID}(others[index])", rules)
    assert share == 0, f"{where}: {share:.1%} of {parts} lies on {others}"
