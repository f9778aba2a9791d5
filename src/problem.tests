test "a problem prints as its case and its values" {
  change = Change { from: "dizi", to: "xiao", seconds: Fraction(1, 2), limit: Fraction(2) }
  problems: List<Problem> = [
    :outside_range(try Range.parse("A4..B6")),
    :missing_note,
    :half_hole,
    :no_string,
    :too_many_notes(1),
    :shared_string,
    :wide_stretch(8, 4),
    :too_many_stopped(2),
    :strings_apart,
    :blocked_by_tie,
    :leap(13, Fraction(1, 8), Fraction(40)),
    :long_breath(Fraction(15), Fraction(12)),
    :quick_change(change),
    :change_without_rest("pipa"),
  ]

  expect problems.map(problem => "{problem}").join("\n") == """
    outside_range(A4..B6)
    missing_note
    half_hole
    no_string
    too_many_notes(1)
    shared_string
    wide_stretch(8, 4)
    too_many_stopped(2)
    strings_apart
    blocked_by_tie
    leap(13, 1/8, 40)
    long_breath(15, 12)
    quick_change(Change \{ from: "dizi", to: "xiao", seconds: 1/2, limit: 2 })
    change_without_rest("pipa")
    """
}
