// Who gave what, as it's counted after a bow.
import fields
import ./corner { Corner }
import ./run { Run }

// The first night is 1. `heard` counts the beats that the giver had heard by that night's bow.
pub data Entry { name: Text, night: Int, heard: Int, pence: Int }
pub Entry is fields.Fields

// This is of tonight alone until the last bow, and then of every night.
pub fn entries(run: Run) -> List<Entry> {
  claim result.sum(entry => entry.pence)
    == if run.is_finished() { run.hats().sum() } else { run.evening.corner.hat }

  // Each gift that's covered is listed, with its giver and its night, and none is listed twice.
  claim every at, night in run.nights() {
    if run.is_finished() or at == run.past.size { lists_each_gift(result, night, at + 1) }
  }

  claim result.all_distinct(entry => (entry.night, entry.name))

  var listed = List<Entry>()
  if run.is_finished() {
    for at, night in run.past {
      invariant listed.sum(entry => entry.pence) == run.past[..at].sum(earlier => earlier.hat)
      invariant every earlier in 0..at { lists_each_gift(listed, run.past[earlier], earlier + 1) }
      invariant listed.all_distinct(entry => (entry.night, entry.name))
      invariant every entry in listed { entry.night <= at }

      listed.extend(entries_of(night, at + 1))
    }
  }

  listed + entries_of(run.evening.corner, run.night())
}

fn entries_of(night: Corner, number: Int) -> List<Entry> {
  claim result.sum(entry => entry.pence) == night.hat and lists_each_gift(result, night, number)
  claim result.all_distinct(entry => entry.name) and every entry in result { entry.night == number }

  night.gifts.map(gift => {
    giver = night.crowd[gift.giver]
    Entry { name: giver.person.name, night: number, heard: giver.heard.size, pence: gift.pence }
  })
}

spec fn lists_each_gift(listed: [Entry], night: Corner, number: Int) -> Bool {
  every gift in night.gifts {
    any entry in listed {
      entry.name == night.crowd[gift.giver].person.name
        and entry.night == number
        and entry.pence == gift.pence
    }
  }
}
