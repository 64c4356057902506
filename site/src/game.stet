// The evening or serial that's being played. Only the rules change it, and the rest of the page
// reads it.
import router
import storage
import ./performance { Performance, Step }
import ./repertoire { Repertoire }
import ./rules/report
import ./rules/tale { Move }
import ./saves { Bookmark, Diary }
import ./scene/stage { Stage }
import ./sound
import ./tune
import ./words/book { Book }
import ./words/verdict

const crowds = 10_000

pub table Pane | label: Str {
  guide        | "How to play"
  crowd        | "The crowd"
  tale         | "The tale"
}

live saved = storage.slot("repertoire", Repertoire {})
pub live kept = @saved.value

// Each tab keeps its own evening. If the browser won't store it, play goes on without a notice at
// every beat.
live saved_place = storage.slot<Bookmark?>("evening", none, area: :session, shows_notice: false)

// The browser keeps one serial for all of its tabs, and each tab keeps whether it's in that serial.
live saved_serial =
  storage.slot<Diary?>("serial", none, shows_notice: false, on.outside_change: catch_up())

live was_in_serial = storage.slot("in_serial", false, area: :session, shows_notice: false)
live kept_serial = @saved_serial.value?.resume()

pub live is_serial_unsaved = @saved_serial.has_failed

pub live unfinished_serial = if @kept_serial is some(found) and not found.run.is_finished() {
  some(found)
} else {
  none
}

var single = first_performance()

// While this tab is in a serial, its single evening waits as it was left.
var told_serial = first_serial()

live tonight = @told_serial else @single
pub var staging = Stage(@tonight.run.evening.corner)

// This is the move whose button is under the pointer, or has the focus.
var considered: Move? = none

pub var pane = Pane.guide

// This is the place in `folk` of the listener whose card is open.
pub var selected: Int? = none

pub live script = @tonight.book.script()
pub live seed = @tonight.seed
pub live run = @tonight.run
pub live evening = @run.evening
pub live corner = @evening.corner
pub live is_serial = @corner.format == :serial
pub live folk = @run.folk()

pub live coming_back =
  List.filled_by(@folk.size, id => id).filter(id => @run.outlook_for(@folk[id]) == :coming_back)

pub live latest = @tonight.latest
pub live forecast = if @considered is some(move) { report.forecast(@evening, move) } else { none }

task keep_place {
  restart on Bookmark.of(@single)

  @saved_place.set(Bookmark.of(@single))
}

task keep_format {
  restart on @is_serial

  @was_in_serial.set(@is_serial)
}

// The page takes up where this tab left off, unless its address asks for another crowd.
fn first_performance() -> Performance {
  if @saved_place.value?.resume() is some(resumed) and suits_address(resumed.seed) {
    return resumed
  }

  Performance(@kept.least_told(), crowd_in_address() else Random.below(crowds))
}

fn first_serial() -> Performance? {
  found = try @kept_serial
  if @was_in_serial.value and suits_address(found.seed) { found } else { none }
}

fn crowd_in_address() -> Int? { router.query("crowd")?.to_int() }

fn suits_address(crowd: Int) -> Bool { (crowd_in_address() else crowd) == crowd }

pub fn consider(move: Move?) { @considered = move }

pub fn show_pane(chosen: Pane) {
  @pane = chosen
  @selected = none
}

pub fn select(id: Int?) {
  @selected = id
  if id is not none { @pane = :crowd }
}

pub fn play(move: Move) {
  if go_on(:play(move)) { show_change() }
}

pub fn bow() {
  if not go_on(:bow) { return }
  show_change()
  select(verdict.oddest_listener(@folk))
  (told, finished) = (@tonight.book, copy @tonight.run)
  @saved.change(it => it.add(told, finished))
}

pub fn begin_next_night() {
  if go_on(:next_night) { set_stage() }
}

fn go_on(step: Step) -> Bool {
  var told = @told_serial else return @single.go_on(step)

  // A tab that has been asleep may have missed some moves, and mustn't save over them.
  @saved_serial.read_again()
  catch_up()
  if @told_serial != told or not told.go_on(step) { return false }
  @saved_serial.set(Diary.of(told))
  @told_serial = told
  true
}

// A tab that's in the serial follows the moves that are made in any other.
fn catch_up() {
  if @told_serial is some(told)
      and @kept_serial is some(found)
      and Diary.of(found) != Diary.of(told) {
    continue_serial()
  }
}

pub fn start_serial() {
  @saved_serial.set(Diary { book: @tonight.book, seed: @seed })
  continue_serial()
}

pub fn continue_serial() {
  @told_serial = @kept_serial

  // An address that named another crowd would bring that one at a reload.
  if not suits_address(@seed) { router.replace("/") }
  set_stage()
}

pub fn leave_serial() {
  @told_serial = none
  set_stage()
}

pub fn start_another(chosen: Book) {
  // An address that named the last crowd would bring that one back at a reload.
  router.replace("/")
  start(Performance(chosen, Random.below(crowds)))
}

pub fn start_over() { start(Performance(@tonight.book, @tonight.seed)) }

fn start(take fresh: Performance) {
  @single = fresh
  leave_serial()
}

fn set_stage() {
  @staging = Stage(@corner)
  @selected = none
  @considered = none
}

fn show_change() {
  @staging.cue(@corner)
  @considered = none
  sound.play(tune.notes_for(@latest))
}

pub fn animate(seconds: F64, is_still: Bool) {
  @staging.advance(seconds)
  if is_still { @staging.settle() }
}
