import ../rules/corner { Corner }
import ../rules/helpers as rule_helpers { add_someone }
import ../rules/report { Report }
import ./helpers { shot_of }
import ./stage { Stage }
import ./street

// Everyone has heard one beat, so they fill the places from the front.
fn corner_of(people: Int) -> Corner {
  var corner = Corner()
  for _ in 0..people { add_someone(edit corner) }
  _ = corner.play(:open(:love))
  corner
}

// The move would bore everyone.
fn labels_for(corner: Corner, stage: Stage, width: F64, leavers: [Int]) -> List<Label> {
  ids = List.filled_by(corner.crowd.size, id => id)
  forecast = Report { reactions: Map.of(ids, id => (id, Reaction.bored)), leavers }
  labels(shot_of(corner, stage, width, forecast: forecast))
}

test "with every place taken, all thirty labels are apart, in the picture and by their owners" (
  goes: [Bool; 30],
) {
  width = each(560.0, 681.0, 1076.0, 2400.0)
  corner = corner_of(30)
  stage = Stage(corner)
  placed = labels_for(corner, stage, width, List.filled_by(30, id => id).filter(id => goes[id]))
  expect placed.size == 30
  for i, actor in stage.actors.reversed() {
    space = placed[i].area
    expect space.x == width * (0.5 + actor.spot.across)
    expect (placed[i].exit is not none) == goes[actor.id]
    expect space.height == if goes[actor.id] { 46.0 } else { 23.0 }
    expect space.width / 2.0 <= space.x <= width - space.width / 2.0
    expect 0.0 <= space.top() and space.bottom <= street.height

    // Only the last six places are so close together that a label may have to move.
    if actor.id < 24 { expect actor.spot.y - space.bottom < 13.0 }
    for other in placed[..i].map(label => label.area) {
      is_beside = (space.x - other.x).abs() >= space.width
      expect is_beside or space.bottom <= other.top() or other.bottom <= space.top()
    }
  }
}

test "someone who's walking past doesn't move the label of anyone who's standing" {
  var corner = corner_of(20)
  var stage = Stage(corner)
  before = labels_for(corner, stage, 681.0, [])
  for _ in 0..3 { add_someone(edit corner) }
  stage.cue(corner)
  for _ in 0..40 {
    stage.advance(0.1)
    during = labels_for(corner, stage, 681.0, [])
    expect during.size == 23 and before.all(label => during.has(label))
  }
}
