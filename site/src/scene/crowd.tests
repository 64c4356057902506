import ../rules/corner { Corner }
import ../rules/helpers as rule_helpers { having_heard, satisfied_but_puzzled, three_nights }
import ../rules/run { Run }
import ./helpers { shot_of }
import ./stage { Stage }
import ./street

test "someone who's leaving says why" {
  expect parting_word(:confused) == "I give up"
  expect parting_word(:satisfied) == "well told"
  expect parting_word(:incurious) == "ho hum"
  expect parting_word(:out_of_time) == "must dash"
}

test "someone who had their answer walks off contented, and someone who lost interest is weary" {
  expect resting_face(satisfied_but_puzzled()) == :contented
  expect resting_face(having_heard([:hat, :hat])) == :weary
}

// The narrowest street is about 650 wide, and a phone's is 682.
const widths = [640.0, 682.0, 800.0, 1074.0, 2400.0]

test "with the longest tag in every place, they're all apart and in the picture" {
  corner = Corner()
  shot = shot_of(corner, Stage(corner), each(widths))
  longest = each(Tag { text: "30p", color: brass, y: -1.0 }, paid)
  tags = places.rows.flat_map(row => row.map(spot => in_picture(shot, spot, longest.area())))
  for at, area in tags {
    expect area.width / 2.0 <= area.x <= shot.width - area.width / 2.0
    expect area.bottom <= street.height
    expect not tags[..at].any(other => area.overlaps(other))
  }
}

fn expect_bubbles_to_make_way(shot: Shot) {
  tags = shot.stage.actors.filter_map(actor => underfoot_area(shot, actor))
  shifts = overhead_shifts(shot)
  usual = shot.stage.actors.map(actor => overhead_area(shot, actor))
  var drawn = List<Area>()
  for at, actor in shot.stage.actors {
    drawn.push(usual[at].moved(shifts.get(actor.id) else panic("everyone is standing")))
  }

  for at, area in drawn {
    expect not tags.any(other => area.overlaps(other))
    expect area.width / 2.0 <= area.x <= shot.width - area.width / 2.0

    // One moves only if it must, and not onto another.
    expect (area != usual[at]) == tags.any(other => usual[at].overlaps(other))
    if area != usual[at] { expect drawn.count(other => area.overlaps(other)) == 1 }
  }
}

test "through a serial, for any crowd, every bubble finds room beside the tags" (seed: Int) {
  var run = Run(:serial, seed)
  for night in three_nights {
    var stage = Stage(run.evening.corner)
    for move in night {
      _ = run.play(move)
      stage.cue(run.evening.corner)
      stage.settle()
      for width in widths {
        expect_bubbles_to_make_way(shot_of(run.evening.corner, stage, width))
      }
    }

    run.bow()
    _ = run.begin_next_night()
  }
}
