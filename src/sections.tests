import ./samples { chart_of }

fn folded(keys: Str) -> (List<Phrase>, FromBox?) { chart_of([keys]).sections(0).folded() }

test "a row is split at its box, in the order of work" {
  chart = chart_of(["kx(o/)p", "kx(o/)p"])
  expect chart.sections(0) == Sections { before: [:k], inside: [:yo, :k2tog], after: [:p] }
  expect chart.sections(1) == Sections { before: [:k], inside: [:p2tog, :yo], after: [:p] }
  expect chart_of(["k(o)p"]).sections(0) == Sections { before: [:k, :yo, :p] }
}

test "nothing is folded across the edge of a box" {
  expect folded("k(kp)p/")
    == (
      [:once(:k)],
      FromBox {
        body: :starred([:once(:k), :once(:p)]),
        loops_after: 3,
        after: [:once(:p), :once(:k2tog)],
      },
    )
}

test "a box of knits takes in the knits next to it" {
  expect folded("kpkx(kxk)kk/k")
    == (
      [:once(:k), :once(:p)],
      FromBox { body: :run(:k, 5), loops_after: 3, after: [:once(:k2tog), :once(:k)] },
    )
}
