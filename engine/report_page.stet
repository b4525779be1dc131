// A report as a page, which has to make sense to someone who hasn't read the README.
part of report

pub Report is Shown {
  fn text(self) -> Text {
    [
      @setup_text(),
      @balance_text(),
      @openings_text(),
      @skill_text(),
      @games_text(),
      how_to_read,
    ].join("\n\n")
  }
}

const how_to_read = """
  A share is the wins plus half of the draws, over the games. The range after it is its 95%
  interval, where the share over very many games is likely to lie. The finding is "even" if South's
  range, before rounding, is within 45% to 55%. Otherwise it favors South or North if the range is
  wholly above or below 50%, and else it's "unclear", which more games may settle.
  """

table finding_text(finding: Finding) -> Str {
  :even         => "even"
  :favors_south => "favors South"
  :favors_north => "favors North"
  :unclear      => "unclear"
}

fn Report.setup_text(self) -> Text {
  sides = if @plan.changes_sides { "and North by turns" } else { "in every game" }
  openings = if @plan.tries_every_opening {
    "Each first move was imposed, to try the legal ones in turn."
  } else {
    "The players chose their own first moves."
  }

  setup = """
    A study of {@plan.games.with_noun("game")} between computer players, with seed {@plan.seed}
    First strength: {strength_text(@plan.first)}
    Second strength: {strength_text(@plan.second)}
    The first strength played South {sides}.
    {openings}
    """
  Bonus { player, points } = @bonus else return setup
  "{setup}\n{player_text(player)} has a bonus of {Int(points).with_noun("point")}."
}

table player_text(player: Player) -> Str {
  :south => "South"
  :north => "North"
}

fn strength_text(strength: Strength) -> Text {
  "{strength.playouts.with_noun("playout")} a move, exploration {strength.exploration}, "
    + "up to {strength.max_positions.with_noun("position")}"
}

fn Report.balance_text(self) -> Text {
  var text = ""
  if @finding is some(finding) { text.add("Finding: {finding_text(finding)}\n") }
  if @plan.first != @plan.second {
    text.add("No finding at all: the strengths differ, so a lead may be down to skill.\n")
  }

  if @plan.tries_every_opening {
    text.add("No overall finding: the first moves were imposed, good and bad alike.\n")
  }

  Tally { south_wins, north_wins, draws } = @tally
  text + """
    South had {wins(south_wins)}, and North had {wins(north_wins)}, with {draws.with_noun("draw")}.
    South's share: {share_text(@south_share)}
    """
}

fn Report.openings_text(self) -> Text {
  mover = player_text(@opener)
  var rows: List<List<Text>> = [
    ["Pit", "South won", "North won", "Drawn", "South's share", "Finding"],
  ]
  for Opening { pit, tally, south_share, finding } in @openings {
    missing = if south_share is none { "none: never played" } else { "none: strengths differ" }
    rows.push([
      "{pit}",
      tally.south_wins.with_commas(),
      tally.north_wins.with_commas(),
      tally.draws.with_commas(),
      south_share.map(share => share_text(share)) else "",
      if finding is some(found) { finding_text(found) } else { missing },
    ])
  }

  "By {mover}'s first move, with pits counted from 0 at {mover}'s left:\n"
    + unicode.format_table(rows, [:right, :right, :right, :right, :right]).trim_end()
}

fn Report.skill_text(self) -> Text {
  """
    The first strength had {wins(@first_wins)}, and the second had {wins(@second_wins)}.
    The first strength's share: {share_text(@first_share)}
    """
}

fn Report.games_text(self) -> Text {
  Endings { target_reached, row_empty, stuck, cut_off } = @endings
  Lengths { shortest, median, longest } = @lengths
  rows = [
    ("Games ended by a store reaching the target", target_reached),
    ("Games ended by an empty row", row_empty),
    ("Games ended by a player having no move", stuck),
    ("Games cut off, after too many moves that stored no seed", cut_off),
    ("Different games, going by their moves", @different_games),
    ("Moves in the shortest game", shortest),
    ("Moves in the median game", median),
    ("Moves in the longest game", longest),
    ("Moves in all", @total_moves),
    ("Late moves, made once a store had over half of the seeds", @late_moves),
  ]

  unicode.format_table(rows.map(((label, count)) => [label, count.with_commas()]), [:left, :right])
    .trim_end()
}

fn wins(count: Int) -> Text { count.with_noun("win") }

fn share_text(share: Share) -> Text {
  "{percent(share.value)} ({percent(share.low)} to {percent(share.high)})"
}

// A half always goes up. The first rounding is for one such as 50.05%, whose float is a little
// less.
fn percent(fraction: F64) -> Text {
  tenths = ((fraction * 1e15).round() / 1e12).round()
  "{(tenths / 10.0).to_fixed(1)}%"
}
