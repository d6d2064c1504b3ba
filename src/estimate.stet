// When the round will end. Each undecided game is taken to be like one of the past games with its
// control that lasted longer than it has, any of them as likely as another.
import ./board { BoardNumber }
import ./control { Control }
import ./round { Standing }

pub data PastGame { control: Control, length: Duration }

// The lengths of the past games that had one control.
type Lengths { sorted: List<Duration> }
  claim every i in 0..@sorted.size {
    every j in i..@sorted.size { @sorted[i] <= @sorted[j] }
  }

// Returns how many of the games were over by this time.
fn Lengths.over_by(self, time: Duration) -> Size {
  // So the games from `result` on are exactly those that lasted longer.
  claim result <= @sorted.size
  claim every index, length in @sorted { (index >= result) == (length > time) }

  @sorted.partition_point(length => length <= time)
}

fn Lengths.add(edit self, length: Duration) { @sorted.insert(@over_by(length), length) }

pub type History { by_control: Map<Control, Lengths> }

pub spec fn History.lengths_for(self, allowance: Control) -> [Duration] {
  if @by_control.get(allowance) is some(past) { past.sorted } else { [] }
}

pub fn History.new(games: [PastGame]) -> History {
  // Each past game is filed once, under its own control, and nothing else is.
  claim every allowance: Control {
    own = games.filter(past => past.control == allowance)
    is_permutation(result.lengths_for(allowance), own.map(past => past.length))
  }

  var by_control = Map<Control, Lengths>()
  groups = games.group_by(past => past.control)
  for allowance, group in groups {
    invariant every each: Control {
      if groups.get(each) is some(own) and not _rest.has(each) {
        by_control.get(each) is some(filed)
          and is_permutation(filed.sorted, own.map(past => past.length))
      } else {
        not by_control.has(each)
      }
    }

    by_control[allowance] = Lengths { sorted: group.map(past => past.length).sorted() }
  }

  History { by_control }
}

pub spec fn History.count_of(self, past: PastGame) -> Int {
  @lengths_for(past.control).count_of(past.length)
}

fn History.add(edit self, past: PastGame) {
  claim every each: PastGame {
    @count_of(each) == (old self).count_of(each) + if each == past { 1 } else { 0 }
  }

  @by_control.get_or_insert(past.control, Lengths { sorted: [] }).add(past.length)
}

pub fn History.including(self, games: [PastGame]) -> History {
  // Each of these games is added once, under its own control, and nothing else is.
  claim every each: PastGame {
    result.count_of(each) == @count_of(each) + games.count_of(each)
  }

  var all = copy self
  for past in games { all.add(past) }

  all
}

// An undecided game, and the lengths that it may yet reach, from shortest to longest.
data Outlook { played: Duration, lengths: [Duration] }

fn History.outlook(self, allowance: Control, played: Duration) -> Outlook? {
  // It has every past game that lasted longer, and no other.
  claim if result is some(found) { found.lengths.all(length => length > played) }
  claim if result is some(found) and @by_control.get(allowance) is some(past) {
    every length in past.sorted { length <= played or found.lengths.has(length) }
  }

  claim (result is not none)
    == (@by_control.get(allowance) is some(past) and past.sorted.any(length => length > played))

  // It has each of them once, so none weighs more than another.
  claim if result is some(found) {
    found.played == played
      and found.lengths == @lengths_for(allowance).filter(length => length > played)
  }

  past = try @by_control.get(allowance)
  longer = past.sorted[past.over_by(played)..]
  proof longer_games_come_last(past.sorted, played, past.over_by(played))
  if longer.is_empty() { none } else { Outlook { played, lengths: longer } }
}

proof fn longer_games_come_last(lengths: [Duration], played: Duration, place: Int) {
  require 0 <= place <= lengths.size
  require every index, length in lengths { (index >= place) == (length > played) }
  claim lengths.filter(length => length > played) == lengths[place..]
}

fn Outlook.chance_within(self, wait: Duration) -> F64 {
  F64(@lengths.partition_point(length => length - @played <= wait)) / F64(@lengths.size)
}

// Keeps a chance that's exactly the one wanted from missing it by a rounding error.
const rounding = 1e-9

// Returns the shortest wait after which every game is over with at least this chance. That's later
// than any one game's own estimate, since the round waits for whichever runs long.
fn wait_for_all(outlooks: [Outlook], wanted: F64) -> Duration {
  var too_short = 0s, enough = 0s
  for each in outlooks {
    enough = max(enough, each.lengths[each.lengths.size - 1] - each.played)
  }

  while enough - too_short > 1us {
    wait = too_short + (enough - too_short) / 2
    var chance = 1.0
    for each in outlooks { chance *= each.chance_within(wait) }
    if chance >= wanted - rounding { enough = wait } else { too_short = wait }
  }

  enough
}

// `likely` has even odds of being enough, and `cautious` nine chances in ten. `fewest_matches` is
// the least number of past games that any board's part rests on.
pub data Waits { likely: Duration, cautious: Duration, fewest_matches: Size }

// `waits` leaves out the `unmatched` boards, which have outlasted every past game of their control.
pub data Estimate { waits: Waits?, unmatched: List<BoardNumber> }

// It isn't given the history, so it can use no past game that the outlooks leave out.
fn waits_for(outlooks: [Outlook]) -> Waits? {
  claim (result is none) == outlooks.is_empty()

  outlooks.map(each => each.lengths.size).min().map(fewest_matches => Waits {
    likely: wait_for_all(outlooks, 0.5),
    cautious: wait_for_all(outlooks, 0.9),
    fewest_matches,
  })
}

spec fn is_undecided(standing: Standing) -> Bool { standing.game.status() is not :over(_) }

spec fn History.longer_games(self, standing: Standing) -> [Duration] {
  @lengths_for(standing.pairing.control).filter(length => length > standing.game.length())
}

spec fn History.outlooks(self, standings: [Standing]) -> [Outlook] {
  standings
    .filter(each => is_undecided(each) and not @longer_games(each).is_empty())
    .map(each => Outlook { played: each.game.length(), lengths: @longer_games(each) })
}

spec fn History.unmatched(self, standings: [Standing]) -> [BoardNumber] {
  standings
    .filter(each => is_undecided(each) and @longer_games(each).is_empty())
    .map(each => each.pairing.board)
}

// Games that are paused or haven't started are taken to go on from now.
pub fn History.estimate(self, standings: [Standing]) -> Estimate {
  // The waits come from each undecided game's longer past games, and from no others.
  claim result.waits == waits_for(@outlooks(standings))

  // Exactly the undecided games that have none are named.
  claim is_permutation(result.unmatched, @unmatched(standings))

  var outlooks = List<Outlook>(), unmatched = List<BoardNumber>()
  for done, standing in standings {
    invariant outlooks == @outlooks(standings[..done])
    invariant unmatched == @unmatched(standings[..done])

    if standing.game.is_decided() { continue }
    match @outlook(standing.pairing.control, standing.game.length()) {
      some(found) => outlooks.push(found)
      none => unmatched.push(standing.pairing.board)
    }
  }

  Estimate { waits: waits_for(outlooks), unmatched: unmatched.sorted() }
}
