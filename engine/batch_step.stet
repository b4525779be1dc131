// One step of a batch's games, which is one sowing in every lane. So a lane that's in a relay takes
// several steps for its move, while its neighbors get on with theirs.
part of batch

// Makes one sowing in each lane that isn't idle.
inline fn Games.step(edit self, batch: Batch) {
  proved require @fits(batch)

  claim never panics
  claim @fits(batch) and @idle == old @idle
  claim every lane in 0..lane_count {
    if (old self).can_step(batch.rules, lane) {
      has_stepped(batch.rules, (old self).lane(lane), @lane(lane))
    }
  }

  origin = @choose_origins(batch.rules)
  spec chosen = self
  stored_before = @stored()
  last = batch.ring.sow(edit @boards, origin, @idle)
  spec sown = @boards
  (won, landed) = batch.capturer.apply(batch.ring, edit @boards, last)
  spec captured = self
  unmoved = @go_on(batch, last, won, landed, stored_before)
  spec counted = self
  @hand_over(batch, unmoved, last, won)

  // Each stage has claimed its own part, and together they make one sowing of the model's move.
  spec stages = Stages { before: old self, chosen, sown, captured, counted, after: self }
  proof lanes_have_stepped(batch, stages, origin, last, won, landed, stored_before, unmoved)
}

// Finds the playable pit that each lane's roll stands for, unless the lane is in a relay.
inline fn Games.choose_origins(edit self, rules: Rules) -> Spot {
  proved require @boards.fits(rules), @dice.is_drawn()

  claim never panics
  claim @dice.is_drawn()
    and identical(self, Games { ..old self, dice: @dice, relays_left: @relays_left })
  claim every lane in 0..lane_count {
    if (old self).can_step(rules, lane) {
      has_chosen(rules, (old self).lane(lane), @lane(lane), result.place[lane], result.seeds[lane])
    }
  }

  chosen = @roll_for_pits(rules)
  if rules.max_relays == 0 {
    @dice.advance()
    return chosen
  }

  @dice.advance_unless(@relay.seeds)
  choosing = is_zero(@relay.seeds)

  @relays_left = select(choosing, splat(rules.max_relays), subtract(@relays_left, splat(1)))

  Spot {
    place: select(choosing, chosen.place, @relay.place),
    seeds: select(choosing, chosen.seeds, @relay.seeds),
  }
}

// The pit that each lane's roll stands for, and the seeds in it.
inline fn Games.roll_for_pits(self, rules: Rules) -> Spot {
  proved require @boards.fits(rules), @dice.is_drawn()

  claim never panics
  claim every lane in 0..lane_count {
    result.place[lane] < rules.pits_per_side
      and if @can_roll(rules, lane) {
        result.place[lane] == @lane(lane).pick(rules)
          and result.seeds[lane] == @boards.own.lane(lane)[result.place[lane]]
      }
  }

  roll = @roll_for_ranks(rules)

  // So a lane's roll reaches just the pits up to the one that the model picks.
  proof rolls_reach_the_picks(self, rules, roll)

  own = @boards.own
  Spot {
    place: own.last_reached(
      (pit, lane) => @playable_before[pit][lane] <= roll[lane],
      pit => splat(u8.wrap(pit)),
    ),
    seeds: own.last_reached(
      (pit, lane) => @playable_before[pit][lane] <= roll[lane],
      pit => own.rows[pit],
    ),
  }
}

// Rolls for a move in each lane, and returns how many playable pits are sown before its pit.
inline fn Games.roll_for_ranks(self, rules: Rules) -> Row {
  proved require @boards.fits(rules), @dice.is_drawn()

  claim never panics
  claim @has_rolled(rules, result)

  // A roll counts pits from the mover's left, which is the far end for one who sows clockwise.
  roll = @dice.roll(@choices)
  if rules.direction == :counterclockwise { return roll }
  count_backward(roll, @choices, @clockwise_lanes(rules))
}

inline fn Games.clockwise_lanes(self, rules: Rules) -> Mask {
  claim every lane in 0..lane_count {
    if rules.direction != :counterclockwise and is_mask(@north_to_move[lane]) {
      result[lane] == if model.sows_leftward(rules, @lane(lane).mover()) { 255 } else { 0 }
    }
  }

  merge(@north_to_move, everywhere_if(rules.direction == :clockwise))
}

// Counts each rank from the other end of its `count`, in the lanes of the mask.
inline fn count_backward(rank: Row, count: Row, mask: Mask) -> Row {
  claim every lane in 0..lane_count {
    (if mask[lane] == 0 { result[lane] == rank[lane] })
      and if mask[lane] == 255 and rank[lane] < count[lane] {
        result[lane] == count[lane] - 1 - rank[lane]
      }
  }

  add(toggle(rank, mask), only(count, mask))
}

// Starts the relays that are due, counts the quiet moves, and returns a row that's 0 in the lanes
// that have now finished a move.
inline fn Games.go_on(
  edit self,
  batch: Batch,
  last: Row,
  won: Row,
  landed: Row,
  stored_before: Row,
) -> Row {
  claim never panics
  claim identical(self, Games {
    ..old self,
    relay: @relay,
    quiet_moves: @quiet_moves,
    north_moved_last: @north_moved_last,
  })

  claim every lane in 0..lane_count {
    has_gone_on(
      batch.rules,
      (old self).lane(lane),
      @lane(lane),
      last[lane],
      won[lane],
      landed[lane],
      stored_before[lane],
      result[lane],
    )
  }

  var unmoved = @idle
  if batch.ring.has_relays {
    can_go_on = least(excess(landed, splat(1)), @relays_left)
    goes_on = by_lane(lane => if won[lane] == 0 { can_go_on[lane] } else { 0 })
    @relay = Spot {
      place: last,
      seeds: by_lane(lane => if goes_on[lane] != 0 { landed[lane] } else { 0 }),
    }

    unmoved = merge(unmoved, goes_on)
  }

  // Storing a seed sets the count to 255, so that it wraps to 0 when the move ends.
  stored = @stored()
  @quiet_moves =
    by_lane(lane => if stored[lane] != stored_before[lane] { 255 } else { @quiet_moves[lane] })
  @quiet_moves = add(@quiet_moves, excess(splat(1), unmoved))
  @north_moved_last = select(@idle, @north_moved_last, @north_to_move)
  unmoved
}

inline fn Games.stored(self) -> Row { add(@boards.own_store, @boards.other_store) }

// Gives the turn to the other player in the lanes that have finished a move and not earned another.
inline fn Games.hand_over(edit self, batch: Batch, unmoved: Row, last: Row, won: Row) {
  proved require @boards.fits(batch.rules)

  claim never panics
  claim @boards.fits(batch.rules)
    and identical(self, Games { ..old self, boards: @boards, north_to_move: @north_to_move })
  claim every lane in 0..lane_count {
    has_handed_over(
      batch.rules,
      (old self).lane(lane),
      @lane(lane),
      unmoved[lane],
      last[lane],
      won[lane],
    )
  }

  rules = batch.rules

  // This is 0 in the lanes where the turn changes.
  var stays = unmoved
  if rules.extra_turn_in_store and batch.ring.sown_stores > 0 {
    stays = merge(stays, equal(last, splat(u8.wrap(@boards.own.count()))))
  }

  if rules.extra_turn_on_capture { stays = merge(stays, won) }

  // Only a player with no seeds needs to pass. One who's stuck for want of a move that feeds has an
  // opponent with no seeds, so the game ends whichever of them is to move.
  if rules.ending == :both_stuck {
    (own, other) = (@boards.own.any_seeds(), @boards.other.any_seeds())
    stays = merge(unmoved, by_lane(lane => if stays[lane] != 0 {
      own[lane]
    } else {
      u8(1).saturating_sub(other[lane])
    }))
  }

  // The model changes the turn in the same lanes.
  prove every lane in 0..lane_count {
    (stays[lane] == 0)
      == (unmoved[lane] == 0 and turn_changes(rules, @boards.view(lane), last[lane], won[lane]))
  }

  @boards.turn_round(lane => stays[lane] == 0, rules.direction == :opposed)

  // Those lanes now show their boards as the model's next mover sees them.
  prove every lane in 0..lane_count {
    if stays[lane] == 0 {
      @boards.view(lane) == turned(rules, (old @boards).view(lane))
    }
  }

  @north_to_move = by_lane(lane => if stays[lane] == 0 {
    255 -% @north_to_move[lane]
  } else {
    @north_to_move[lane]
  })
}
