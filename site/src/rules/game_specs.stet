// The terms that game.stet's claims are written in. Only the prover uses them.
part of game

spec fn has_same_pictures(before: Game, after: Game) -> Bool {
  identical(after.picture, before.picture)
    and identical(after.past, before.past)
    and identical(after.undone, before.undone)
}

spec fn is_same_turn(before: Game, after: Game) -> Bool {
  after.folding_hand == before.folding_hand
    and after.pestle.is_due == before.pestle.is_due
    and after.is_extra_due == before.is_extra_due
    and after.was_interrupted == before.was_interrupted
}

spec fn has_only_left(id: Int, before: Game, after: Game) -> Bool {
  every hand: Int {
    after.pestle.hands.has(hand) == (before.pestle.hands.has(hand) and hand != id)
  }
}

// The picture has joined the past, which loses only its oldest picture, and only if it's full.
spec fn is_remembered(before: Game, after: Game) -> Bool {
  kept = if before.past.size < 100 { before.past[..] } else { before.past[1..] }
  identical(after.past[..], kept + [before.picture])
}

spec fn is_one_back(later: Game, earlier: Game) -> Bool {
  identical(later.past, earlier.past + [earlier.picture])
    and identical(earlier.undone, later.undone + [later.picture])
}

// It has no colour and no score, and has a layer ready for each dye.
spec fn is_fresh_mound(picture: Picture) -> Bool {
  picture.dough.layers.all(layer => layer.outlines.is_empty())
    and picture.dough.layers.map(layer => layer.dye) == Dye.all
    and picture.turn is none
    and picture.tally
      == Tally { turns: 0, thumps: 0, petals: 0, feathers: 0, roses: 0, best_rally: 0, extras: 0 }
}

// All that happens to the dough is that plain fufu opens at the very spot that the latest turn
// left, as wide as that turn's helping makes it. The only figures to change are Yaw's and the
// rally's.
spec fn is_one_more(before: Game, after: Game) -> Bool {
  latest = before.picture.turn else return false
  extra = after.picture.turn else return false
  [thump] = extra.steps else return false
  [:spread(patch)] = thump.moves else return false
  (tally, now) = (before.picture.tally, after.picture.tally)
  patch.dye is none
    and identical(patch.at, latest.hand)
    and identical(patch.radius, 25.0 * latest.dab.helping.scale)
    and identical(after.picture.dough, after_step(before.picture.dough, thump))
    and extra.dab.helping == latest.dab.helping
    and after.rally == before.rally + 1
    and now.thumps == tally.thumps + 1
    and now.best_rally == max(tally.best_rally, after.rally)
    and now
      == Tally { ..tally, thumps: now.thumps, best_rally: now.best_rally, extras: tally.extras + 1 }
}
