// What the browser keeps of the game, and where.
import storage
import ./performance { Performance }
import ./repertoire { Repertoire }
import ./saves { Bookmark, Diary }

live repertoire_slot = storage.slot("repertoire", Repertoire {})
pub live records = @repertoire_slot.value

pub fn add_to_records(bowed: Performance) {
  @repertoire_slot.change(it => it.add(bowed.book, bowed.run))
}

// Each tab keeps its own evening. If the browser won't store it, play goes on without a notice at
// every beat.
live evening_slot = storage.slot<Bookmark?>("evening", none, area: :session, shows_notice: false)

pub fn load_evening() -> Performance? { @evening_slot.value?.resume() }

pub fn save_evening(take bookmark: Bookmark) { @evening_slot.set(bookmark) }

// Each tab also keeps whether it's in the serial.
live in_serial_slot = storage.slot("in_serial", false, area: :session, shows_notice: false)

pub fn load_in_serial() -> Bool { @in_serial_slot.value }

pub fn save_in_serial(is_in: Bool) { @in_serial_slot.set(is_in) }

// The browser keeps one serial for all of its tabs. `on.outside_change` hears when another saves.
pub helper stored_serial(on.outside_change) {
  live slot = storage.slot<Diary?>(
    "serial",
    none,
    shows_notice: false,
    on.outside_change: on.outside_change(),
  )

  pub live performance = @slot.value?.resume()
  pub live has_failed = @slot.has_failed

  pub fn save(take diary: Diary) { @slot.set(diary) }

  pub fn read_again() { @slot.read_again() }
}
