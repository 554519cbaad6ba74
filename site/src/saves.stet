// Reads, guards and retries the save of each parcel's game.
import json
import storage
import ./depot
import ./rules/assistance { Assistance }
import ./rules/grid { Direction, Edge }
import ./rules/mistakes
import ./rules/order { BoxSize, Order }
import ./rules/parcel { Parcel }
import ./rules/progress { Progress }
import ./rules/save_state { SaveState }

const patience = 5s

live saved = storage.records<Progress>("parcels")
live other_tabs = storage.watch("parcels/", on.outside_change: give_way())

// Games that stand in for saved ones that couldn't be read. They last as long as the page does.
var stand_ins = Map<Text, Progress>()

var is_out_of_patience = false

// For each game that's on its way to the disk, the save that it's meant to replace.
var replacing = Map<Text, Progress?>()

// The state of the save of the parcel that's on the scales.
pub live state = state_of(depot.current)

// Every parcel that has been played, from the smallest up.
pub live begun = (@saved.all.keys() + @stand_ins.keys().filter(code => not @saved.all.has(code)))
  .filter_map(code => Order.from_code(code))
  .sorted_by(it => (Int(it.size), it.number))

task run_out_of_patience {
  await sleep(patience)
  @is_out_of_patience = true
}

// Saving mustn't replace a game that the player hasn't been shown. So a stand-in is saved only by
// `discard_save`, even if a later read works.
fn state_of(wanted: Order) -> SaveState {
  if @saved.is_loading and not @is_out_of_patience { return :awaited }
  if not has_read_saves() { return :unread }
  if is_damaged(wanted) { return :damaged }
  if @stand_ins.has(wanted.code()) { :set_aside } else { :in_use }
}

fn has_read_saves() -> Bool { not @saved.is_loading and not @saved.is_unavailable }

pub fn progress_on(wanted: Order) -> Progress {
  @stand_ins.get(wanted.code()) else saved_game(wanted) else Progress()
}

fn saved_game(wanted: Order) -> Progress? {
  if is_damaged(wanted) { none } else { @saved.all.get(wanted.code()) }
}

fn is_damaged(wanted: Order) -> Bool {
  found = @saved.all.get(wanted.code()) else return @saved.unreadable.has(wanted.code())
  not found.is_plausible(wanted.size.grid())
}

pub fn first_unfinished(size: BoxSize) -> Order {
  var next = Order { size, number: 1 }
  while progress_on(next).is_finished() { next.number += 1 }
  next
}

pub fn save_tilt(packed: Parcel, direction: Direction) { change(it => it.tilt(packed, direction)) }
pub fn save_pencil(edges: [Edge]) { change(it => it.pencil(edges)) }
pub fn save_start_over() { change(it => it.start_over()) }
pub fn save_cut_open() { change(it => it.cut_open()) }

pub fn save_rub_out(packed: Parcel, help: Assistance) {
  change(it => mistakes.rub_out(edit it, packed.carton, help))
}

// Saves the game that's shown in place of a damaged save. Returns false if there's no such save.
pub fn discard_save(wanted: Order) -> Bool {
  claim before save(_, _) { last has_read_saves returned true }

  if not state_of(wanted).offers_discard { return false }
  save(wanted.code(), progress_on(wanted))
  @stand_ins.swap_remove(wanted.code())
  true
}

// This is private, since a closure could swap the whole game and so get around Progress's claims.
fn change(make_change: fn(edit Progress)) {
  claim before save(_, _) { last has_read_saves returned true }

  found = state_of(depot.current)
  if not found.takes_play { return }
  var changed = progress_on(depot.current)
  make_change(edit changed)
  if changed == progress_on(depot.current) { return }
  if found.is_saved {
    save(depot.current.code(), changed)
  } else {
    @stand_ins[depot.current.code()] = changed
  }

  depot.remember_current()
}

fn save(code: Str, game: Progress) {
  if @saved.is_saved { @replacing.clear() }
  if not @replacing.has(code) { @replacing[code] = @saved.all.get(code) }
  @saved.set(code, game)
}

// `saved` keeps a game that it failed to save, and sends it with the next save of any parcel, over
// whatever another tab has put there since. So that tab's game has to take its place first.
action give_way() {
  restart if running

  if not @saved.has_failed { return }
  var on_disk = Map<Text, Progress>()
  for code in @replacing.keys() {
    if await read_from_disk(code) is some(game) { on_disk[code] = game }
  }

  for code, game in on_disk {
    if @replacing.get(code) is some(expected) and expected != game {
      @replacing[code] = game
      @saved.set(code, game)
    }
  }
}

fn read_from_disk(code: Str) -> Progress? {
  :found(file) = await Storage.get_file("parcels/{code}") else return none
  json.try_decode<Progress>(try await Files.read_text(file))
}
