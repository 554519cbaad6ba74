#!/usr/bin/env python3
"""What the page plays. A page test can't hear, so this listens to Web Audio in Chromium."""
from support.chromium import run_checks

# Notes all that the page asks of each tone. The audio clock is stopped, so that the times are exact.
LISTEN = """{
  const now = 3600
  Object.defineProperty(BaseAudioContext.prototype, "currentTime", { get: () => now })
  const watch = (type, method, note) => {
    const real = type.prototype[method]
    type.prototype[method] = function (...given) {
      note(this, ...given)
      return real.apply(this, given)
    }
  }

  const shape = []
  window.tones = []
  for (const method of ["setValueAtTime", "exponentialRampToValueAtTime"]) {
    watch(AudioParam, method, (_, value, time) => shape.push([value, time - now]))
  }
  watch(AudioScheduledSourceNode, "start", (wave, time) => {
    tones.push({ type: wave.type, delay: time - now, shape: shape.splice(0) })
  })
  watch(AudioScheduledSourceNode, "stop", (_, time) => { tones.at(-1).end = time - now })
}"""
NAMES = {520: "rattle", 190: "thunk", 523.25: "C", 659.25: "E", 783.99: "G", 1046.5: "high C"}


def hear(tab, directions):
    tab.tilt(directions)
    return tab.run("tones.splice(0)")


def names(tones):
    """Names each tone by the pitch at which it starts."""
    return [NAMES[tone["shape"][0][0]] for tone in tones]


def slides_of_one_cell_and_two_sound_alike_with_nothing(tab):
    tab.click("Nothing")
    still, *slides = [hear(tab, direction) for direction in ["up", "left", "down", "left"]]
    assert still == [], still
    assert slides[0] == slides[1] == slides[2] != [], [names(tones) for tones in slides]

    tab.click("Start over")
    tab.click("Battery")
    heard = [names(hear(tab, direction)) for direction in ["up", "left", "down", "left"]]
    assert [tones.count("rattle") for tones in heard] == [0, 2, 2, 4], heard


run_checks(
    slides_of_one_cell_and_two_sound_alike_with_nothing,
    first_script=LISTEN,
)
