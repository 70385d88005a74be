import ./chalk { Change, Slate }
import ./samples { field_a }

fn reopen(text: Str) -> Search? { (try json.try_decode<Saved>(text)).resume(field_a) }

// Searches that are waiting in players' browsers look like this. If it can't be read any more, mend
// the code and not the text.
const saved_long_ago = `{"dish":"wide","seed":29,"order":7,"progress":[{"is_found":false,"is_hinted":true},{"is_found":true,"is_hinted":false},{"is_found":false,"is_hinted":false},{"is_found":false,"is_hinted":false}],"misses":[100],"chalk":{"marks":[[119,"tick"],[93,"question"]],"lines":[{"low":0,"high":132}]}}`

test "a search that was saved long ago resumes" {
  var round = Round(field_a), slate = Slate(Chalk {})
  for spike in [79, 100] { _ = round.tap(spike) }
  round.take_hint()
  for change in [Change.mark(119), :mark(93), :mark(93), :join(132, 0)] {
    _ = slate.apply(round, change)
  }

  expect reopen(saved_long_ago)
    == Search { dish: :wide, seed: 29, round, chalk: slate.shown(round) }
}

test "a search that's unreadable, or impossible for its field, doesn't resume" {
  (part, altered) = each(
    ("[100]", "[58]"),
    ("[100]", "[9999]"),
    ("[100]", "[-1]"),
    ("[100]", "[0]"),
    ("[100]", "[100,100]"),
    ("[100]", "[100,67,132]"),
    ("[100]", "[1.5]"),
    (`"misses":[100],`, ""),
    (`"is_found":false`, `"is_found":true`),
    (`false}],`, `true}],`),
    (`false}],`, `false},{}],`),
    (`,{"is_found":false,"is_hinted":false}]`, "]"),
    ("[119,", "[0,"),
    ("[119,", "[84,"),
    ("[119,", "[100,"),
    ("[119,", "[9999,"),
    ("[119,", "[-1,"),
    ("tick", "cross"),
    (`"low":0`, `"low":132`),
    (`"low":0`, `"low":-1`),
    (`"high":132`, `"high":9999`),
    (`"order":7`, `"order":9223372036854775807`),
    ("wide", "deep"),
    ("]}}", "]}"),
  )
  expect reopen(saved_long_ago.replace(part, altered)) is none
}

const spikes = [0, 43, 58, 67, 84, 93, 100, 144]

type Pick = Int where 0 <= it < 8
type Step = tap(Pick) | hint | mark(Pick) | join(Pick, Pick)

test "a search is the same after it's saved and read back, at every step until it ends" (
  steps: List<Step>,
) {
  var round = Round(field_a), slate = Slate(Chalk {})
  for step in steps {
    match step {
      :tap(i) => _ = round.tap(spikes[i])
      :hint => round.take_hint()
      :mark(i) => _ = slate.apply(round, :mark(spikes[i]))
      :join(i, j) => _ = slate.apply(round, :join(spikes[i], spikes[j]))
    }

    search = Search { dish: :wide, seed: 29, round, chalk: slate.shown(round) }
    expect reopen(json.encode(Saved.of(search, 0)))
      == if round.is_over() { none } else { some(search) }
  }
}
