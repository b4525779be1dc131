// Random playouts that run side by side, one in each lane. A lane whose game has ended sits idle
// until they all have.
//
// This file loads a batch and reads its results. batch_games.stet plays it, by the steps in
// batch_step.stet, and batch_end.stet settles the finished games.

part batch_games, batch_step, batch_end, proofs/batch

import ./board { Player, max_pits_per_side }
import ./capturer { Capturer }
import ./dice { Dice }
import ./game { EndReason, Game, Outcome, score }
import ./game_model { Finish, Standing, choices, playable_before, turned }
import ./lanes {
  Mask, Row, add, any_lane, by_lane, equal, everywhere_if, excess, greatest, is_zero, lane_count,
  lanes_where, least, merge, only, select, splat, subtract, toggle, without,
}
import ./layout { Layout }
import ./model { View, is_empty, is_pit }
import ./pits { Pits, Run, any_width }
import ./ring { Boards, Ring, Spot }
import ./rules { Rules, Scoring }
import ./snapshot { Snapshot }
import ./snapshot_model { is_open, standing_in, view_in }

pub type Batch {
  pub readonly rules: Rules,
  capturer: Capturer,
  ring: Ring,
  scoring: Scoring,
  layout: Layout,
  // A row for each byte of a snapshot. Until they're played, games that start alike are only held
  // in the first of their lanes, and `sources` says which that is.
  pub readonly rows: List<Row>,
  sources: Row = splat(0),
  // A lane stops, as it would at a target, once one of its stores holds more than this.
  most_stored: u8,
  // How many lanes have been given a game.
  pub readonly size: Size = 0,
  // An EndReason's number, once the lane's game has ended.
  reasons: Row = splat(0),
}
  claim @layout.pits == @rules.pits_per_side
  claim @rows.size == snapshot_model.used(@rules) and @size <= lane_count
  claim identical(@ring.rules, @rules) and @capturer.rule == @rules.capture
  claim @scoring == @rules.scoring()
  claim every reason in @reasons { reason < 4 }
  // A lane only stops before the rules would when a store's lead is sure to exceed any bonus.
  claim @most_stored
      == min(below_target(@rules), (@rules.seed_count() + (@rules.bonus?.points else 0)) / 2)
    or @most_stored == below_target(@rules)

spec fn below_target(rules: Rules) -> Int {
  if rules.target is some(target) { target - 1 } else { 255 }
}

pub spec fn Batch.plays_to_the_end(self) -> Bool { @most_stored == below_target(@rules) }

// The bytes that a lane holds.
pub spec fn Batch.column(self, lane: Int) -> List<u8> {
  opaque

  require 0 <= lane < lane_count
  claim result.size == @rows.size
  claim every byte in 0..@rows.size { result[byte] == @rows[byte][lane] }

  @rows.map(row => row[lane])
}

// Whether each lane that's in use has been given a game, which hasn't been played yet.
pub spec fn Batch.is_loaded(self) -> Bool {
  every lane in 0..@size {
    @sources[lane] < @size and is_open(@rules, @column(@sources[lane]))
  }
}

// The game that a lane has been given.
pub spec fn Batch.start(self, lane: Int) -> Standing {
  require @is_loaded(), 0 <= lane < @size
  claim result.goes_on(@rules) and result.view.total() == @rules.seed_count()

  standing_in(@rules, @column(@sources[lane]))
}

// How a lane's game has ended.
pub spec fn Batch.finish(self, lane: Int) -> Finish {
  require 0 <= lane < lane_count

  Finish { view: view_in(@rules, @column(lane), :south), reason: EndReason.all[@reasons[lane]] }
}

// Whether a lane has all of its seeds, and has ended as the model's playout from this seed does.
// Of one that may stop early, that only goes for the winner.
pub spec fn Batch.has_played(self, lane: Int, start: Standing, seed: u32) -> Bool {
  require 0 <= lane < lane_count, start.goes_on(@rules)

  expected = start.played_out(@rules, :south, seed +% dice.stride)
  @finish(lane).view.total() == start.view.total()
    and @finish(lane).winner(@rules) == expected.winner(@rules)
    and if @plays_to_the_end() { @finish(lane) == expected }
}

pub fn Batch.new(rules: Rules) -> Batch {
  require 1 <= rules.pits_per_side <= max_pits_per_side

  claim identical(result.rules, rules) and result.plays_to_the_end() and result.size == 0

  layout = Layout(rules.pits_per_side)
  Batch {
    capturer: Capturer(rules.capture),
    ring: Ring(rules),
    scoring: rules.scoring(),
    layout,
    rows: List.filled(layout.size, splat(0)),
    most_stored: if rules.target is some(target) { target - 1 } else { 255 },
    rules,
  }
}

// A batch whose outcomes have only the right winner. Seeds never leave a store, so a lane can stop
// as soon as one holds more than all the other seeds and any bonus put together.
pub fn Batch.for_winners(game: Game) -> Batch {
  claim identical(result.rules, game.rules.value)

  var batch = Batch(game.rules)
  still_in_doubt = u8((game.board.total + batch.scoring.bonus_points()) / 2)
  batch.most_stored = min(batch.most_stored, still_in_doubt)
  batch
}

pub fn Batch.clear(edit self) {
  claim @size == 0 and @is_loaded()

  @size = 0
}

// Gives the next few lanes a position by the batch's rules, in a game that isn't over.
internal inline fn Batch.add(edit self, position: Snapshot, lanes: Int) {
  require lanes >= 1, @size + lanes <= lane_count
  proved require @is_loaded(), is_open(@rules, position)

  claim @size == old @size + lanes and @is_loaded()
  claim every lane in 0..@size {
    @start(lane)
      == if lane < old @size { (old self).start(lane) } else { standing_in(@rules, position) }
  }

  first = u8(@size)
  for byte, edit row in @rows { row[first] = position[byte] }

  @sources = by_lane(lane => if u8.wrap(lane) >= first { first } else { @sources[lane] })
  @size += lanes
  proof snapshot_model.used_bytes_decide(@rules, @column(first), position)
  prove every lane in 0..first { @column(lane) == (old self).column(lane) }
}

// How a lane's game ended, after `play_out`.
pub fn Batch.outcome(self, lane: Int) -> Outcome {
  require 0 <= lane < @size

  claim @finish(lane).has_outcome(@rules, result)

  (south, north) = (@rows[@layout.store(:south)][lane], @rows[@layout.store(:north)][lane])
  score(@scoring, south, north, EndReason.all[@reasons[lane]])
}

// South's points in each lane after `play_out`, which are 2 for a win and 1 for a draw.
pub inline fn Batch.south_points(self) -> Row {
  claim every lane in 0..lane_count {
    result[lane] == match @finish(lane).winner(@rules) {
      some(:south) => 2
      none => 1
      some(:north) => 0
    }
  }

  (south, north) = (@rows[@layout.store(:south)], @rows[@layout.store(:north)])

  // The scores are equal when South's store leads by this much.
  even = @scoring.north_offset - @scoring.south_offset
  for_most = by_lane(lane => {
    lead = i16(south[lane]) - i16(north[lane])
    u8(lead >= even) + u8(lead > even)
  })

  if @rules.goal == :most_seeds { for_most } else { subtract(splat(2), for_most) }
}

// Plays each lane's game to its end, by that lane's seed. Boards of a dozen or two pits get code of
// their own size.
internal fn Batch.play_out(edit self, seeds: [u32; lane_count]) {
  proved require @is_loaded()

  claim terminates
  claim never panics
  claim identical(@rules, old @rules) and @size == old @size and @most_stored == old @most_stored
  claim every lane in 0..@size { @has_played(lane, (old self).start(lane), seeds[lane]) }

  match @layout.pits {
    6 => @play_out_in<6>(seeds)
    7 => @play_out_in<7>(seeds)
    8 => @play_out_in<8>(seeds)
    9 => @play_out_in<9>(seeds)
    10 => @play_out_in<10>(seeds)
    11 => @play_out_in<11>(seeds)
    12 => @play_out_in<12>(seeds)
    else => @play_out_in<any_width>(seeds)
  }
}

simd fn Batch.play_out_in<room>(edit self, seeds: [u32; lane_count]) {
  proved require room == @layout.pits or room == any_width
  proved require @is_loaded()

  claim terminates
  claim never panics
  claim identical(@rules, old @rules) and @size == old @size and @most_stored == old @most_stored
  claim every lane in 0..@size { @has_played(lane, (old self).start(lane), seeds[lane]) }

  spec expected = range_list(0, @size)
    .map(lane => @start(lane).played_out(@rules, :south, seeds[lane] +% dice.stride))
  @spread()
  var games = Games<room>.new(self, seeds)

  // Each lane sets out for the end that the model's playout comes to.
  prove every lane in 0..@size { games.lane(lane).is_bound_for(self, expected[lane]) } by {
    lane_begins(self, games.lane(lane), (old self).start(lane), seeds[lane])
  }

  games.play_out(self, proof_only(expected))
  spec stopped = games
  @reasons = games.settle(self)
  games.boards.save(edit @rows)
  @rows[@layout.quiet_moves()] = games.quiet_moves

  // The rows show that end, or one with the same winner.
  prove every lane in 0..@size { @has_played(lane, (old self).start(lane), seeds[lane]) } by {
    column_shows(self, games.boards, lane)
    lane_ends(self, stopped.lane(lane), @finish(lane), expected[lane])
  }
}

// Gives each lane its own copy of the position that it starts from.
inline fn Batch.spread(edit self) {
  proved require @is_loaded()

  claim never panics
  claim identical(self, Batch { ..old self, rows: @rows })
  claim every lane in 0..@size { @column(lane) == (old self).column(@sources[lane]) }

  sources = @sources
  for edit row in @rows { row = by_lane(lane => row[sources[lane] & 63]) }
  prove every byte in 0..@rows.size {
    every lane in 0..@size { @rows[byte][lane] == (old @rows)[byte][sources[lane]] }
  }
}
