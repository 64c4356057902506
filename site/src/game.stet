// The page's state: the evening or serial that's being played, and what's being looked at. Only
// the rules change a performance, and the rest of the page reads it.
import ./address
import ./following { shared_serial }
import ./keeping
import ./performance { Performance, Step }
import ./rules/report
import ./rules/tale { Move }
import ./saves { Bookmark }
import ./scene/stage { Stage }
import ./sound
import ./tune
import ./words/book { Book }
import ./words/verdict

const crowds = 10_000

pub table Pane | label: Str {
  guide        | "How to play"
  crowd        | "The crowd"
  tale         | "The tale"
}

// While this tab is in the serial, its single evening waits as it was left.
var single = first_evening()
live serial = shared_serial(on.join: show_serial())

pub live unfinished_serial = @serial.unfinished
pub live is_serial_unsaved = @serial.is_unsaved

// This is whichever of the two the page is showing.
live showing = @serial.joined else @single
pub var staging = Stage(@showing.run.evening.corner)

// This is the move whose button is under the pointer, or has the focus.
var considered: Move? = none

pub var pane = Pane.guide

// This is the place in `folk` of the listener whose card is open.
pub var selected: Int? = none

pub live script = @showing.book.script()
pub live seed = @showing.seed
pub live run = @showing.run
pub live evening = @run.evening
pub live corner = @evening.corner
pub live is_serial = @corner.format == :serial
pub live folk = @run.folk()

pub live coming_back =
  List.filled_by(@folk.size, id => id).filter(id => @run.outlook_for(@folk[id]) == :coming_back)

pub live latest = @showing.latest
pub live forecast = if @considered is some(move) { report.forecast(@evening, move) } else { none }

task keep_evening {
  restart on Bookmark.of(@single)

  keeping.save_evening(Bookmark.of(@single))
}

task keep_in_serial {
  restart on @is_serial

  keeping.save_in_serial(@is_serial)
}

// The page takes up where this tab left off, unless its address asks for another crowd.
fn first_evening() -> Performance {
  if keeping.load_evening() is some(resumed) and address.suits(resumed.seed) { return resumed }
  Performance(keeping.records.least_told(), address.crowd() else Random.below(crowds))
}

pub fn consider(move: Move?) { @considered = move }

pub fn show_pane(chosen: Pane) {
  @pane = chosen
  @selected = none
}

pub fn select(id: Int?) {
  @selected = id
  if id is not none { @pane = :crowd }
}

pub fn play(move: Move) {
  if go_on(:play(move)) { show_change() }
}

pub fn bow() {
  if not go_on(:bow) { return }
  show_change()
  select(verdict.oddest_listener(@folk))
  keeping.add_to_records(@showing)
}

pub fn begin_next_night() {
  if go_on(:next_night) { set_stage() }
}

fn go_on(step: Step) -> Bool {
  if @is_serial { @serial.go_on(step) } else { @single.go_on(step) }
}

pub fn start_serial() { @serial.start(@showing.book, @seed) }

pub fn continue_serial() { @serial.join() }

fn show_serial() {
  if not address.suits(@seed) { address.forget_crowd() }
  set_stage()
}

pub fn leave_serial() {
  @serial.leave()
  set_stage()
}

pub fn start_another(chosen: Book) {
  address.forget_crowd()
  start(Performance(chosen, Random.below(crowds)))
}

pub fn start_over() { start(Performance(@showing.book, @showing.seed)) }

fn start(take fresh: Performance) {
  @single = fresh
  leave_serial()
}

fn set_stage() {
  @staging = Stage(@corner)
  @selected = none
  @considered = none
}

fn show_change() {
  @staging.cue(@corner)
  @considered = none
  sound.play(tune.notes_for(@latest))
}

pub fn animate(seconds: F64, is_still: Bool) {
  @staging.advance(seconds)
  if is_still { @staging.settle() }
}
