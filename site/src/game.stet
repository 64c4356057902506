// The evening or serial that's being played. Only the rules change it, and the rest of the page
// reads it.
import router
import storage
import ./performance { Bookmark, Performance, Step }
import ./repertoire { Repertoire }
import ./rules/report
import ./rules/tale { Move }
import ./scene/stage { Stage }
import ./serial { Serial }
import ./sound
import ./tune
import ./words/book { Book }
import ./words/verdict

const crowds = 10_000

pub table Pane | label: Str {
  guide        | "How to play"
  crowd        | "The crowd"
  tale         | "The tale"
}

live saved = storage.slot("repertoire", Repertoire {})
pub live kept = @saved.value

// Each tab keeps its own evening. If the browser won't store it, play goes on without a notice at
// every beat.
live saved_place = storage.slot<Bookmark?>("evening", none, area: :session, shows_notice: false)

var single = first_performance()

// While this tab is in a serial, its single evening waits as it was left.
var told_serial: Serial? = none

live tonight = @told_serial?.performance else @single
pub var staging = Stage(@tonight.run.evening.corner)

// This is the move whose button is under the pointer, or has the focus.
var considered: Move? = none

pub var pane = Pane.guide

// This is the id of the listener whose card is open.
pub var selected: Int? = none

pub live script = @tonight.book.script()
pub live seed = @tonight.seed
pub live run = @tonight.run
pub live evening = @run.evening
pub live corner = @evening.corner
pub live is_serial = @corner.format == :serial
pub live latest = @tonight.latest
pub live forecast = if @considered is some(move) { report.forecast(@evening, move) } else { none }

task keep_place {
  restart on @single.bookmark()

  @saved_place.set(@single.bookmark())
}

// The page takes up where this tab left off, unless its address asks for another crowd.
fn first_performance() -> Performance {
  asked_for = router.query("crowd")?.to_int()
  if @saved_place.value?.resume() is some(resumed)
      and (asked_for is none or asked_for == resumed.seed) {
    return resumed
  }

  Performance(@kept.least_told(), asked_for else Random.below(crowds))
}

pub fn consider(move: Move?) { @considered = move }

pub fn show_pane(chosen: Pane) {
  @pane = chosen
  @selected = none
}

pub fn select(id: Int?) {
  @selected = id
  if id is not none { @pane = :crowd }
}

pub fn play(move: Move) {
  if go_on(:play(move)) { show_change() }
}

pub fn bow() {
  if not go_on(:bow) { return }
  show_change()
  select(verdict.oddest_listener(@corner))
  (told, finished) = (@tonight.book, copy @tonight.run)
  @saved.change(it => it.add(told, finished))
}

pub fn begin_next_night() {
  if go_on(:next_night) { set_stage() }
}

fn go_on(step: Step) -> Bool {
  if edit @told_serial is some(told) { told.go_on(step) } else { @single.go_on(step) }
}

pub fn start_serial() {
  @told_serial = Serial(@tonight.book, @seed)
  set_stage()
}

pub fn leave_serial() {
  @told_serial = none
  set_stage()
}

pub fn start_another(chosen: Book) {
  // An address that named the last crowd would bring that one back at a reload.
  router.replace("/")
  start(Performance(chosen, Random.below(crowds)))
}

pub fn start_over() { start(Performance(@tonight.book, @tonight.seed)) }

fn start(take fresh: Performance) {
  @single = fresh
  leave_serial()
}

fn set_stage() {
  @staging = Stage(@corner)
  @selected = none
  @considered = none
}

fn show_change() {
  @staging.cue(@corner)
  @considered = none
  sound.play(tune.notes_for(@latest))
}

pub fn animate(seconds: F64, is_still: Bool) {
  @staging.advance(seconds)
  if is_still { @staging.settle() }
}
