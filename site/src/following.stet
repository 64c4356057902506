// This tab's part in the one serial that all tabs share. While it's in that serial, it follows the
// moves that are made in any other.
import ./address
import ./keeping
import ./performance { Performance, Step }
import ./saves { Diary }
import ./words/book { Book }

// `on.join` hears whenever this tab takes up the serial as it's stored.
pub helper shared_serial(on.join) {
  live stored = keeping.stored_serial(on.outside_change: catch_up())

  // This is the serial as this tab has it, or none if the tab isn't in it.
  pub var joined = joined_before_reload()

  pub live is_unsaved = @stored.has_failed

  pub live unfinished = if @stored.performance is some(found) and not found.run.is_finished() {
    some(found)
  } else {
    none
  }

  fn joined_before_reload() -> Performance? {
    found = try @stored.performance
    if keeping.load_in_serial() and address.suits(found.seed) { found } else { none }
  }

  // This replaces the stored one, for every tab.
  pub fn start(chosen: Book, seed: Int) {
    @stored.save(Diary { book: chosen, seed })
    join()
  }

  pub fn join() {
    @joined = @stored.performance
    on.join()
  }

  pub fn leave() { @joined = none }

  // Returns false if the rules refuse the step, or if another tab has moved first.
  pub fn go_on(step: Step) -> Bool {
    var told = @joined else return false

    // A tab that has been asleep may have missed some moves, and mustn't save over them.
    @stored.read_again()
    catch_up()
    if @joined != told or not told.go_on(step) { return false }
    @stored.save(Diary.of(told))
    @joined = told
    true
  }

  fn catch_up() {
    told = @joined else return
    if @stored.performance is some(found) and Diary.of(found) != Diary.of(told) { join() }
  }
}
