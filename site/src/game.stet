// The evening that's being played. Only the rules change it, and the rest of the page reads it.
import router
import storage
import ./repertoire { Repertoire }
import ./rules/corner { Corner }
import ./rules/evening { Evening }
import ./rules/report { Report }
import ./rules/tale { Move }
import ./scene/stage { Stage }
import ./sound
import ./tune
import ./words/book { Book }
import ./words/verdict

const crowds = 10_000

pub table Pane | label: Str {
  guide        | "How to play"
  crowd        | "The crowd"
  tale         | "The tale"
}

live saved = storage.slot("repertoire", Repertoire {})
pub live kept = @saved.value

var telling = @kept.least_told()
var seed = router.query("crowd")?.to_int() else Random.below(crowds)
var tonight = Evening(@seed)

// This is about the latest move.
pub var latest = Report {}
pub var staging = Stage(@tonight.corner)

// This is the move whose button is under the pointer, or has the focus.
var considered: Move? = none

pub var pane = Pane.guide

// This is the id of the listener whose card is open.
pub var selected: Int? = none

pub live script = @telling.script()
pub live corner = @tonight.corner
pub live forecast = if @considered is some(move) { report.forecast(@corner, move) } else { none }

pub fn consider(move: Move?) { @considered = move }

pub fn show_pane(chosen: Pane) {
  @pane = chosen
  @selected = none
}

pub fn select(id: Int?) {
  @selected = id
  if id is not none { @pane = :crowd }
}

pub fn play(move: Move) {
  before = copy @corner
  if @tonight.play(move) is none { return }
  show_change(before)
}

pub fn bow() {
  if @corner.is_over { return }
  before = copy @corner
  @tonight.bow()
  show_change(before)
  select(verdict.oddest_listener(@corner))
  (told, finished) = (@telling, copy @corner)
  @saved.change(it => it.add(told, finished))
}

pub fn start_another(chosen: Book) {
  @telling = chosen
  @seed = Random.below(crowds)
  start_over()
}

pub fn start_over() {
  @tonight = Evening(@seed)
  @staging = Stage(@tonight.corner)
  @latest = Report {}
  @selected = none
}

fn show_change(before: Corner) {
  @latest = report.between(before, @corner)
  @staging.cue(@corner)
  @considered = none
  sound.play(tune.notes_for(@latest))
}

pub fn animate(seconds: F64, is_still: Bool) {
  @staging.advance(seconds)
  if is_still { @staging.settle() }
}
