import ../rules/evening { Evening }
import ../rules/helpers { random_telling }
import ../rules/tale { Move }

test "however fast the beats come, the stage ends up showing just those who are present" (
  seed: Int,
  steps: List<(Move, u8)>,
) {
  var evening = Evening(seed)
  var stage = Stage(evening.corner)
  for (move, frames) in [(Move.open(:love), u8(0)), (:deepen(:love), 3)] + steps {
    if evening.play(move) is not none { stage.cue(evening.corner) }
    for _ in 0..frames % 20 { stage.advance(0.1) }
  }

  for _ in 0..60 { stage.advance(0.1) }
  for id, listener in evening.corner.crowd {
    expect stage.actors.count(actor => actor.id == id) == if listener.is_present() { 1 } else { 0 }
  }

  for actor in stage.actors { expect stage.places.get(actor.id)?.spot() == actor.spot }
}

// A coin is drawn from its giver, so it would vanish in the air if they'd gone.
test "however fast the beats come, whoever tosses a coin stays until it has landed" {
  tenths = each(1, 6, 12, 20)
  for seed in 0..60 {
    var evening = Evening(seed)
    var stage = Stage(evening.corner)
    for move in random_telling(seed) {
      given = evening.corner.gifts.size
      _ = evening.play(move)
      stage.cue(evening.corner)
      if move is :resolve(_) {
        var later = copy stage
        later.advance(1.39)
        for gift in evening.corner.gifts[given..] {
          expect later.actors.any(actor => actor.id == gift.giver)
        }
      }

      for _ in 0..tenths { stage.advance(0.1) }
    }
  }
}
