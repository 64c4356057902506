import ../rules/corner { Corner }
import ../rules/helpers as rule_helpers { three_nights }
import ../rules/run { Run }
import ./helpers { shot_of }
import ./places
import ./stage { Stage }
import ./street

// The narrowest street is about 650 wide, and a phone's is 682.
const widths = [640.0, 682.0, 800.0, 1074.0, 2400.0]

test "with the longest tag in every place, they're all apart and in the picture" {
  corner = Corner()
  shot = shot_of(corner, Stage(corner), each(widths))
  longest = each(Tag { text: "30p", color: paint.brass, y: -1.0 }, tags.paid)
  at_feet = places.rows.flat_map(row => row.map(spot => shot.area_at(spot, longest.area())))
  for at, space in at_feet {
    expect space.width / 2.0 <= space.x <= shot.width - space.width / 2.0
    expect space.bottom <= street.height
    expect not at_feet[..at].any(other => space.overlaps(other))
  }
}

fn expect_bubbles_to_make_way(shot: Shot) {
  everyone = lay_out(shot)
  at_feet = everyone.filter_map(placed => placed.underfoot_area(shot))
  usual = everyone.map(placed => placed.overhead_area(shot) else panic("the night isn't over"))
  drawn = List.filled_by(usual.size, at => usual[at].moved(everyone[at].shift))
  for at, space in drawn {
    expect not at_feet.any(other => space.overlaps(other))
    expect space.width / 2.0 <= space.x <= shot.width - space.width / 2.0

    // One moves only if it must, and not onto another.
    expect (space != usual[at]) == at_feet.any(other => usual[at].overlaps(other))
    if space != usual[at] { expect drawn.count(other => space.overlaps(other)) == 1 }
  }
}

test "through a serial, for any crowd, every bubble finds room beside the tags" (seed: Int) {
  var run = Run(:serial, seed)
  for night in three_nights {
    var stage = Stage(run.evening.corner)
    for move in night {
      _ = run.play(move)
      stage.cue(run.evening.corner)
      stage.settle()
      for width in widths {
        expect_bubbles_to_make_way(shot_of(run.evening.corner, stage, width))
      }
    }

    run.bow()
    _ = run.begin_next_night()
  }
}
