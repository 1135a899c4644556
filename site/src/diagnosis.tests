import ./helpers/samples { play }

// A climber who leaves off one ledge from any route that's longer than her limit for its kind.
fn diagnose_limits(tidy: Int, tangled: Int, leaping: Int) -> Diagnosis {
  outing = play((kind, stage) => {
    limit = match kind {
      :tidy => tidy
      :tangled => tangled
      :leaping => leaping
    }

    if stage.length > limit { 1 } else { 0 }
  })

  diagnose([outing])
}

test "each weakness gets its own conclusion" {
  expect diagnose_limits(6, 6, 6).conclusion() == :length
  expect diagnose_limits(7, 5, 7).conclusion() == :crossings
  expect diagnose_limits(7, 7, 5).conclusion() == :leaps
  expect diagnose_limits(7, 5, 5).conclusion() == :crossings_and_leaps
  expect diagnose_limits(10, 10, 10).conclusion() == :nothing
}

test "doing better on tangled routes isn't blamed on crossings" {
  expect diagnose_limits(4, 7, 4).conclusion() == :length
}

test "there's no conclusion from no climbs, from one fall, or from falling off everything" {
  expect diagnose([]).conclusion() == :undecided
  expect diagnose_limits(10, 10, 9).conclusion() == :undecided
  expect diagnose_limits(0, 0, 0).conclusion() == :undecided
}

test "the figures count both directions, apart from leaps, which are only climbed upward" {
  found = diagnose_limits(7, 5, 6)

  expect found.crossings.comparisons.size == 10 and found.leaps.comparisons.size == 5
  expect (found.crossings.tidy_mistakes(), found.crossings.twin_mistakes()) == (2, 6)
  expect (found.leaps.tidy_mistakes(), found.leaps.twin_mistakes()) == (1, 2)
  expect found.length == Reach {
    cut: 6,
    shorter: Tally { climbs: 6, falls: 0 },
    longer: Tally { climbs: 4, falls: 2 },
  }
}

test "a conclusion is tentative unless its evidence is clear" {
  expect not diagnose_limits(7, 5, 7).is_tentative() and not diagnose_limits(6, 6, 6).is_tentative()
  expect diagnose_limits(7, 6, 7).is_tentative() and diagnose_limits(9, 9, 9).is_tentative()
}

fn evidence_from(worse: Size, better: Size) -> Evidence {
  comparisons = [Comparison { tidy: 0, twin: 1 }].repeat(worse)
    + [Comparison { tidy: 1, twin: 0 }].repeat(better)
  Contrast { comparisons }.evidence()
}

expect [evidence_from(1, 0), evidence_from(2, 0), evidence_from(4, 0)] == [:absent, :hint, :clear]

// With more rounds, it takes a bigger lead.
expect [evidence_from(22, 18), evidence_from(25, 15), evidence_from(27, 13)]
  == [:absent, :hint, :clear]

test "one disastrous climb isn't a pattern" {
  expect Contrast {
    comparisons: [Comparison { tidy: 0, twin: 9 }, Comparison { tidy: 1, twin: 1 }],
  }.evidence() == :absent
}
