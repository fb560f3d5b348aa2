import ./case
import ./catalog { Pose }
import ./panel { Panel }

fn sample_proof(title: [Text]) -> Text {
  sorts =
    case.parse("ornament a 12x6 quantity 2\nstem 1.5 M 0 3 H 9\ndot 2 1 0.5\nspacer 6x6 quantity 1")
  var forme = Forme(
    Frozen.of(sorts),
    Panel(Extent { width: 60, height: 12 }, Extent { width: 12, height: 12 }),
  )
  expect forme.set(Pose { sort: 0, turn: :quarter }, 42, 0)
  expect forme.set(Pose { sort: 1, turn: :upright }, 0, 0)
  proof_svg(forme, "Design 1", title)
}

test "a proof shows each ornament turned in its place, and no spacer" {
  expect sample_proof([]).lines().filter(line => line.starts_with("<svg x=")) == [
    "<svg x='42' y='0' width='6' height='12'>"
      + "<path d='M 3 0 L 3 9' fill='none' stroke='currentColor' stroke-width='1.5'/>"
      + "<circle cx='5' cy='2' r='0.5'/></svg>",
  ]
}

test "a proof is at true size, with a margin" {
  expect sample_proof([]).contains(each("width='108pt' height='60pt'", "viewBox='-24 -24 108 60'"))
}

test "a title's lines are escaped" {
  expect sample_proof(["Odes &", "", "<Songs>"]).contains(each(">Odes &amp;<", ">&lt;Songs&gt;<"))
}
