// Counts the members of a track that could follow its ends, so that one can be counted again
// without a visit to the rest. Its verdicts have to agree with `Pinning.seat`.
import ./geometry { Sides }

// Whether a track or a branch can change size. It's stuck if a pin in it can't be met.
pub type Verdict = open | rigid | stuck

// `either` counts the members that could follow one end or the other, but not both.
pub data Count { start: Int = 0, end: Int = 0, either: Int = 0, stuck: Int = 0 }

// What a pinned group can do depends on which ends no other member is sure to follow, so there's a
// count for each such need.
pub data Tally { sure: Count = Count {}, by_need: [Count; 4] = [Count {}; 4] }

const needs = [false, true].flat_map(start => [false, true].map(end => Sides { start, end }))

// Where a need's count is in `by_need`.
fn place_of(need: Sides) -> Int { Int(need.start) + 2 * Int(need.end) }

pub fn Count.of(ends: Sides) -> Count { Count { start: Int(ends.start), end: Int(ends.end) } }

// The tally of one member.
pub fn Tally.new(sure: Sides, count_for: fn(Sides) -> Count) -> Tally {
  var tally = Tally { sure: Count.of(sure) }
  for need in needs { tally.by_need[place_of(need)] = count_for(need) }
  tally
}

pub fn Tally.exchange(edit self, was: Tally, now: Tally) {
  @sure.exchange(was.sure, now.sure)
  for at, edit count in @by_need { count.exchange(was.by_need[at], now.by_need[at]) }
}

fn Count.exchange(edit self, was: Count, now: Count) {
  @start += now.start - was.start
  @end += now.end - was.end
  @either += now.either - was.either
  @stuck += now.stuck - was.stuck
}

// What the track can do, if these ends have to be followed.
pub fn Tally.judge(self, ends: Sides) -> Verdict {
  need = ends.without(Sides { start: @sure.start > 0, end: @sure.end > 0 })
  count = @by_need[place_of(need)]
  lacking = Int(need.start and count.start == 0) + Int(need.end and count.end == 0)
  if count.stuck > 0 { :stuck } else if lacking <= count.either { :open } else { :rigid }
}
