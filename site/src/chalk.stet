// What the player has written on a field: marks on its spikes, and lines between them.
import json { Json }
import extra/undo { History }
import ./cluster { cluster_of }
import ./round { Round }

// A mark is one of these signs, written on a spike.
pub type Sign = tick | question

// A line has no direction, so it's always written from its lower spike.
pub data Line { low: Int, high: Int } where 0 <= low < high

pub data Chalk { marks: Map<Int, Sign> = Map(), lines: Set<Line> = Set() }
pub Chalk is Json

pub type Change = mark(Int) | tick_cluster(Int) | join(Int, Int) | wipe | undo

// A mark goes when its spike gets a number, and everything goes when the search ends.
fn Chalk.left_in(self, round: Round) -> Chalk {
  claim every spike: Int {
    result.marks.get(spike) == if is_markable(round, spike) { @marks.get(spike) } else { none }
  }

  claim every line: Line {
    result.lines.has(line) == (@lines.has(line) and not round.is_over())
  }

  if round.is_over() { return Chalk {} }
  Chalk { marks: @marks.filter((spike, _) => can_mark(round, spike)), lines: @lines }
}

// Whether she could have left this chalk on the round's field.
pub fn Chalk.fits(self, round: Round) -> Bool {
  claim result
    == (every spike, _ in @marks { is_markable(round, spike) }
      and every line in @lines { line.high < round.field.mesh.points.size })

  @marks.all((spike, _) => can_mark(round, spike))
    and @lines.all(line => line.high < round.field.mesh.points.size)
}

fn can_mark(round: Round, spike: Int) -> Bool {
  claim result == is_markable(round, spike)

  0 <= spike < round.field.mesh.points.size and round.is_at_stake(spike)
}

fn Chalk.mark(edit self, spike: Int) {
  claim @lines == old @lines
  claim every other: Int {
    @marks.get(other)
      == if other == spike { sign_after((old @marks).get(other)) } else { (old @marks).get(other) }
  }

  match @marks.get(spike) {
    none => @marks[spike] = :tick
    some(:tick) => @marks[spike] = :question
    some(:question) => @marks.swap_remove(spike)
  }
}

fn Chalk.tick_cluster(edit self, round: Round, tapped: Int) {
  claim @lines == old @lines
  claim every spike: Int {
    @marks.get(spike)
      == if is_reached(round, tapped, spike) and not (old @marks).has(spike) {
        some(Sign.tick)
      } else {
        (old @marks).get(spike)
      }
  }

  if not can_mark(round, tapped) { return }
  cluster = cluster_of(round.field.mesh.points, tapped)
  for i, spike in cluster {
    invariant @lines == old @lines
    invariant every other: Int {
      @marks.get(other)
        == if cluster[..i].has(other)
            and is_markable(round, other)
            and not (old @marks).has(other) {
              some(Sign.tick)
            } else {
              (old @marks).get(other)
            }
    }

    if can_mark(round, spike) and not @marks.has(spike) { @marks[spike] = :tick }
  }
}

fn Chalk.join(edit self, one: Int, other: Int) {
  if one == other { return }
  line = Line { low: min(one, other), high: max(one, other) }
  if not @lines.swap_remove(line) { @lines.add(line) }
}

// The chalk of one field, and the changes that Undo can take back. It may hold marks on spikes that
// have since got a number, so it can only be read through `shown`.
pub type Slate { written: Chalk, history: History<Chalk> }
  claim @history.max_steps > 0

pub fn Slate.new(take written: Chalk) -> Slate {
  // Undo goes all the way back, so this is more steps than anyone can take.
  Slate { written, history: History<Chalk>.new(max_steps: 1 << 50) }
}

pub fn Slate.shown(self, round: Round) -> Chalk {
  claim every spike, _ in result.marks { is_markable(round, spike) }
  claim if round.is_over() { result.marks.is_empty() and result.lines.is_empty() }

  @written.left_in(round)
}

// This goes only by what the player can see, and not by a spike's count.
spec fn is_markable(round: Round, spike: Int) -> Bool {
  0 <= spike < round.field.mesh.points.size
    and not round.is_over()
    and not round.field.mesh.is_rim(spike)
    and not round.numbered_spikes().has(spike)
}

spec fn is_reached(round: Round, tapped: Int, spike: Int) -> Bool {
  opaque
  is_markable(round, tapped)
    and is_markable(round, spike)
    and cluster_of(round.field.mesh.points, tapped).has(spike)
}

spec fn sign_after(sign: Sign?) -> Sign? {
  if sign is none { :tick } else if sign == :tick { :question } else { none }
}

// Returns whether the change shows. One that doesn't is no step for Undo.
pub fn Slate.apply(edit self, round: Round, change: Change) -> Bool {
  spec was = old @shown(round)
  claim result == (@shown(round) != was)
  claim match change {
    :mark(tapped) => @shown(round).lines == was.lines and every spike: Int {
      spec sign = was.marks.get(spike)
      @shown(round).marks.get(spike)
        == if spike == tapped and is_markable(round, spike) { sign_after(sign) } else { sign }
    }
    :tick_cluster(tapped) => @shown(round).lines == was.lines and every spike: Int {
      spec is_ticked = is_reached(round, tapped, spike) and not was.marks.has(spike)
      @shown(round).marks.get(spike)
        == if is_ticked { some(Sign.tick) } else { was.marks.get(spike) }
    }
    :join(one, other) => @shown(round).marks == was.marks and every line: Line {
      spec is_joined =
        (line.low, line.high) == (one, other) or (line.low, line.high) == (other, one)
      (@shown(round).lines.has(line) != was.lines.has(line)) == (is_joined and not round.is_over())
    }
    :wipe => @shown(round).marks.is_empty() and @shown(round).lines.is_empty()
    :undo => if last_step(old @history) is some(step) and step.left_in(round) != was {
      identical(@written, step)
    }
  }

  // A broad tap never costs her a mark that she has made.
  claim if change is :tick_cluster(_) {
    every spike, sign in was.marks { @shown(round).marks.get(spike) == sign }
  }

  // Undo goes back to the chalk that she saw before this change.
  claim if result and change != :undo { identical(last_step(@history), some(was)) }

  before = @shown(round)
  var after = before
  match change {
    :mark(spike) => after.mark(spike)
    :tick_cluster(spike) => after.tick_cluster(round, spike)
    :join(one, other) => after.join(one, other)
    :wipe => after = Chalk {}
    :undo => return @undo(round)
  }

  if after.left_in(round) == before { return false }
  @history.record(before)
  @written = after
  true
}

// It passes over the steps that only touched spikes which now have a number.
fn Slate.undo(edit self, round: Round) -> Bool {
  claim result == (@shown(round) != old @shown(round))
  claim if last_step(old @history) is some(step) and step.left_in(round) != old @shown(round) {
    identical(@written, step)
  }

  before = @shown(round)
  while @history.undo(edit @written) {
    invariant @shown(round) == before
    invariant if last_step(old @history) is some(step) and step.left_in(round) != before {
      identical(@history, old @history)
    }

    if @shown(round) != before { return true }
  }

  false
}

// The chalk as it was before the latest change, for claims to speak of.
fn last_step(history: History<Chalk>) -> Chalk? {
  var steps = history, chalk = Chalk {}
  if steps.undo(edit chalk) { chalk } else { none }
}

// One Undo takes back just the ticks that a broad tap added. This is here only for its claim.
fn ticked_and_undone(slate: Slate, round: Round, tapped: Int) -> Slate {
  claim result.shown(round) == slate.shown(round)

  was = slate.shown(round)
  var after = slate
  if after.apply(round, :tick_cluster(tapped)) {
    // The step that was recorded shows in full, so Undo stops at it.
    left = was.left_in(round)
    prove left == was
    _ = after.apply(round, :undo)
  }

  after
}
