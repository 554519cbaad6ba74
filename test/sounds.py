#!/usr/bin/env python3
"""What the page plays. A page test can't hear, so this listens to Web Audio in Chromium."""
import random

from support.chromium import run_checks

# Notes all that the page asks of each tone. The audio clock is held an hour ahead, so the times are
# exact, and no tone ends by itself.
LISTEN = """{
  const now = 3600
  Object.defineProperty(BaseAudioContext.prototype, "currentTime", { get: () => now })
  const watch = (type, method, note) => {
    const real = type.prototype[method]
    type.prototype[method] = function (...given) {
      note(this, ...given)
      return real.apply(this, given)
    }
  }

  const shape = []
  const waves = []
  window.tones = []
  window.tonesToCome = () => waves.filter(wave => wave.context.state !== "closed").length
  for (const method of ["setValueAtTime", "exponentialRampToValueAtTime"]) {
    watch(AudioParam, method, (_, value, time) => shape.push([value, time - now]))
  }
  watch(AudioScheduledSourceNode, "start", (wave, time) => {
    waves.push(wave)
    tones.push({ type: wave.type, delay: time - now, shape: shape.splice(0) })
  })
  watch(AudioScheduledSourceNode, "stop", (_, time) => { tones.at(-1).end = time - now })
}"""
NAMES = {520: "rattle", 190: "thunk", 523.25: "C", 659.25: "E", 783.99: "G", 1046.5: "high C"}
FANFARE = ["C", "E", "G", "high C"]
SHORTEST_ROUTE = "left down left down right"

# The real battery's column plus its row, which a slide changes by its length.
PLACE = """{
  const [shift, zoom] = document.querySelector('[clip-path] > g').transform.baseVal;
  (shift.matrix.e + shift.matrix.f) / (100 * zoom.matrix.a)
}"""
IS_WON = "document.querySelector('.celebration') !== null"


def hear(tab, directions):
    tab.tilt(directions)
    return tab.run("tones.splice(0)")


def names(tones):
    """Names each tone by the pitch at which it starts."""
    return [NAMES[tone["shape"][0][0]] for tone in tones]


def wander(tab, directions):
    """Gives each slide's length and its tones, apart from the fanfare that a win has to end with."""
    for direction in directions:
        start = tab.run(PLACE)
        tones = hear(tab, direction)
        length = round(abs(tab.run(PLACE) - start))
        if tab.run(IS_WON):
            assert names(tones[-4:]) == FANFARE, names(tones)
            del tones[-4:]
            tab.start_over()
        yield length, tones


def wander_every_size(tab):
    draw = random.Random(1)
    for size in ["Large", "Huge", "Enormous", "Absurd"]:
        tab.click(size)
        tab.expect(f"document.querySelector('aside h2').textContent.startsWith('{size}')", True)
        yield from wander(tab, draw.choices(["up", "left", "down", "right"], k=15))


def expect_two_rattles_a_cell(slides):
    for length, tones in slides:
        wanted = ["rattle"] * 2 * length + ["thunk"] if length else []
        assert names(tones) == wanted, (length, names(tones))


def slides_of_one_cell_and_two_sound_alike_with_nothing(tab):
    tab.click("Nothing")
    still, *slides = [hear(tab, direction) for direction in ["up", "left", "down", "left"]]
    assert still == [], still
    assert slides[0] == slides[1] == slides[2] != [], [names(tones) for tones in slides]

    tab.start_over()
    tab.click("Battery")
    heard = [names(hear(tab, direction)) for direction in ["up", "left", "down", "left"]]
    assert [tones.count("rattle") for tones in heard] == [0, 2, 2, 4], heard


def with_nothing_a_sealed_box_tells_only_whether_the_battery_moved(tab):
    tab.click("Nothing")

    # The last of these opens the box, which was still sealed while the battery slid.
    slides = list(wander(tab, SHORTEST_ROUTE.split()))
    tab.click("Next parcel")
    tab.expect(IS_WON, False)
    slides += wander_every_size(tab)
    assert {length for length, _ in slides} >= set(range(6))
    unlike = {length for length, tones in slides if tones != (slides[0][1] if length else [])}
    assert not unlike, f"slides of {sorted(unlike)} cells can be told from a slide of one"


def the_other_choices_and_an_open_box_rattle_twice_a_cell(tab):
    tab.click("Walls too")
    expect_two_rattles_a_cell(wander(tab, f"up {SHORTEST_ROUTE}".split()))
    tab.click("Battery")
    expect_two_rattles_a_cell(wander(tab, f"up {SHORTEST_ROUTE}".split()))
    tab.click("Nothing")
    hear(tab, SHORTEST_ROUTE)
    tab.start_over()
    expect_two_rattles_a_cell(wander(tab, f"up {SHORTEST_ROUTE}".split()))


def a_plan_is_silent_and_its_run_sounds_like_tilts_by_hand(tab):
    by_hand = hear(tab, "right down up")
    tab.start_over()
    tab.plan("right down up left")
    tab.click("Take back")
    assert tab.run("tones") == [], "planning played a tone"
    tab.click("Tilt for real")
    tab.expect("tones", by_hand)


def with_sound_off_not_even_a_win_is_heard(tab):
    tab.click("Sound")
    assert hear(tab, SHORTEST_ROUTE) == [], "a tone was played with Sound off"
    tab.start_over()
    tab.click("Sound")
    assert names(hear(tab, SHORTEST_ROUTE))[-4:] == FANFARE


def turning_sound_off_cuts_the_fanfare_short(tab):
    tab.expect("tonesToCome()", len(hear(tab, SHORTEST_ROUTE)))
    tab.click("Sound")
    tab.expect("tonesToCome()", 0)


def whichever_tab_turns_sound_off_no_tone_is_left_to_come(tab):
    other = tab.open_another()
    for switch, direction in [(other, "left"), (tab, "down"), (other, "left")]:
        tones = hear(tab, direction)
        assert tab.run("tonesToCome()") == len(tones) > 0
        switch.click("Sound")
        tab.expect("tonesToCome()", 0)
        switch.click("Sound")
        tab.expect("document.querySelector('[aria-label=Sound]').ariaPressed", "true")


run_checks(
    slides_of_one_cell_and_two_sound_alike_with_nothing,
    with_nothing_a_sealed_box_tells_only_whether_the_battery_moved,
    the_other_choices_and_an_open_box_rattle_twice_a_cell,
    a_plan_is_silent_and_its_run_sounds_like_tilts_by_hand,
    with_sound_off_not_even_a_win_is_heard,
    turning_sound_off_cuts_the_fanfare_short,
    whichever_tab_turns_sound_off_no_tone_is_left_to_come,
    first_script=LISTEN,
)
