// Who gave what, as it's counted after a bow.
import fields
import ./corner { Corner }
import ./run { Run }

// The first night is 1. `heard` counts the beats that the giver had heard by that night's bow.
pub data Entry { name: Text, night: Int, heard: Int, pence: Int }
pub Entry is fields.Fields

pub fn entries(run: Run) -> List<Entry> {
  claim result.sum(entry => entry.pence)
    == if run.is_finished() { run.hats().sum() } else { run.evening.corner.hat }

  // Each gift that's covered is listed, with its giver and its night, and none is listed twice.
  claim every at, night in run.nights() {
    if run.is_finished() or at == run.past.size { lists_each_gift(result, night, at + 1) }
  }

  claim result.all_distinct(entry => (entry.night, entry.name))

  nights = run.counted_nights()
  first = run.night() - nights.size + 1
  var listed = List<Entry>()
  for at, night in nights {
    invariant listed.sum(entry => entry.pence) == nights[..at].sum(earlier => earlier.hat)
    invariant every earlier in 0..at { lists_each_gift(listed, nights[earlier], first + earlier) }
    invariant listed.all_distinct(entry => (entry.night, entry.name))
    invariant every entry in listed { entry.night < first + at }

    listed.extend(entries_of(night, first + at))
  }

  listed
}

fn entries_of(night: Corner, number: Int) -> List<Entry> {
  claim result.sum(entry => entry.pence) == night.hat and lists_each_gift(result, night, number)
  claim result.all_distinct(entry => entry.name) and every entry in result { entry.night == number }

  night.gifts.map(gift => {
    giver = night.crowd[gift.giver]
    Entry { name: giver.person.name, night: number, heard: giver.heard.size, pence: gift.pence }
  })
}

spec fn lists_each_gift(listed: [Entry], night: Corner, number: Int) -> Bool {
  every gift in night.gifts {
    any entry in listed {
      entry.name == night.crowd[gift.giver].person.name
        and entry.night == number
        and entry.pence == gift.pence
    }
  }
}
