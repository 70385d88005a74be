import ./samples { field_a }

test "a mark goes from none to a tick, to a question mark, to none, whatever the count" {
  (round, spike) = (Round(field_a), each(58, 43, 100))
  var slate = Slate(Chalk {})
  for sign in [some(Sign.tick), some(Sign.question), none] {
    expect slate.apply(round, :mark(spike)) and slate.shown(round).marks.get(spike) == sign
  }
}

test "a change that does nothing isn't a step for Undo" {
  var round = Round(field_a), slate = Slate(Chalk {})
  _ = round.tap(58)
  for change in [Change.mark(100), :wipe] { expect slate.apply(round, change) }
  for change in [Change.mark(0), :mark(43), :join(67, 67), :wipe] {
    expect not slate.apply(round, change)
  }

  expect slate.apply(round, :undo) and slate.shown(round).marks.keys() == [100]
}

test "away from the rim, a broad tap ticks seven spikes on a five, a seven and a six alike" {
  (round, spike) = (Round(field_a), each(58, 43, 119))
  var slate = Slate(Chalk {})
  expect slate.apply(round, :tick_cluster(spike))
  expect slate.shown(round).marks.values() == List.filled(7, Sign.tick)
}

test "Undo goes back over thousands of changes, and stops at the chalk that the field opened with" {
  round = Round(field_a)
  opened = Chalk { lines: Set.of([Line { low: 0, high: 100 }]) }
  var slate = Slate(opened)
  for _ in 0..3001 { _ = slate.apply(round, :mark(67)) }
  for _ in 0..3001 { expect slate.apply(round, :undo) }
  expect not slate.apply(round, :undo) and slate.shown(round) == opened
}

// The slow model keeps only a list of what was done, and works out the chalk from the start.
type Deed = marked(Int) | brushed(List<Int>) | joined(Int, Int) | wiped

fn replay(deeds: [Deed], numbered: [Int]) -> Chalk {
  since = deeds[(deeds.find_last_where(deed => deed == :wiped) else -1) + 1..]
  var chalk = Chalk {}
  for spike in field_a.mesh.spikes() {
    var taps = 0
    for deed in since {
      is_brushed = deed is :brushed(cluster) and cluster.has(spike)
      if deed == :marked(spike) or (is_brushed and taps % 3 == 0) { taps += 1 }
    }

    if taps % 3 > 0 and not numbered.has(spike) and not field_a.mesh.is_rim(spike) {
      chalk.marks[spike] = if taps % 3 == 1 { :tick } else { :question }
    }
  }

  for spike in spikes {
    for high in spikes.filter(other => other > spike) {
      drags = since.count(deed => deed == :joined(spike, high) or deed == :joined(high, spike))
      if drags % 2 == 1 { chalk.lines.add(Line { low: spike, high }) }
    }
  }

  chalk
}

const spikes = [0, 43, 58, 67, 100]

// The five's cluster takes in 65, which isn't its neighbor. The seven's leaves out its neighbor 59.
fn slow_cluster(spike: Int) -> List<Int> {
  match spike {
    58 => [58, 43, 57, 59, 65, 66, 67]
    43 => [43, 27, 28, 42, 44, 57, 58]
    else => [spike] + field_a.mesh.neighbors[spike]
  }
}

type Pick = Int where 0 <= it < 5

type Step =
  | mark(Pick)
  | mark_twice(Pick)
  | brush(Pick)
  | join(Pick, Pick)
  | wipe
  | undo
  | undo_twice
  | tap(Pick)

fn changes_of(step: Step) -> List<Change> {
  match step {
    :mark(i) => [:mark(spikes[i])]
    :mark_twice(i) => [:mark(spikes[i]), :mark(spikes[i])]
    :brush(i) => [:tick_cluster(spikes[i])]
    :join(i, j) => [:join(spikes[i], spikes[j])]
    :wipe => [:wipe]
    :undo => [:undo]
    :undo_twice => [:undo, :undo]
    :tap(_) => []
  }
}

test "chalk and Undo agree with a slow model, as spikes get their numbers" (steps: List<Step>) {
  var round = Round(field_a), slate = Slate(Chalk {})
  var deeds = List<Deed>(), numbered = List<Int>()
  for step in steps {
    if step is :tap(i) {
      _ = round.tap(spikes[i])
      numbered.extend(if spikes[i] is 43 | 58 { [43, 58] } else { [spikes[i], spikes[i]] })
    }

    for change in changes_of(step) {
      before = replay(deeds, numbered)
      match change {
        :mark(spike) => if spike != 0 { deeds.push(:marked(spike)) }
        :tick_cluster(spike) => if spike != 0 and not numbered.has(spike) {
          deeds.push(:brushed(slow_cluster(spike)))
        }
        :join(one, other) => deeds.push(:joined(one, other))
        :wipe => deeds.push(:wiped)
        :undo => while not deeds.is_empty() and replay(deeds, numbered) == before {
          _ = deeds.pop()
        }
      }

      expect slate.apply(round, change) == (replay(deeds, numbered) != before)
    }

    expect slate.shown(round) == replay(deeds, numbered)
  }

  round.give_up()
  for change in [Change.undo, :mark(132), :tick_cluster(132), :join(0, 132)] {
    expect not slate.apply(round, change)
  }

  expect slate.shown(round) == Chalk {}
}
