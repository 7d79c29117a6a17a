// Shortens the comparison for `compare --brief`.
import ./compare { Difference, is_ascending, is_exact, speeds_of }
import ./ladder { Ladder }
import ./spans { Speeds, covers }
import ./verdicts { Verdict }

// Speeds that all have one verdict, which `compare --brief` prints as a line.
pub data Range { speeds: Speeds, verdict: Verdict }

spec fn encloses(outer: Speeds, inner: Speeds) -> Bool {
  outer.from <= inner.from and inner.to <= outer.to
}

// The ranges aren't empty, ascend and don't overlap, and no two that touch have the same verdict.
pub spec fn is_joined(ranges: [Range]) -> Bool {
  (every range in ranges { range.speeds.from <= range.speeds.to })
    and (every at in 0..ranges.size {
      every earlier in 0..at { ranges[earlier].speeds.to < ranges[at].speeds.from }
    })
    and every at in 1..ranges.size {
      ranges[at - 1].speeds.to + 1 < ranges[at].speeds.from
        or ranges[at - 1].verdict != ranges[at].verdict
    }
}

// Each difference lies within a range that has its verdict, and the ranges cover no other speed.
pub spec fn is_brief_form(differences: [Difference], ranges: [Range]) -> Bool {
  (every difference in differences {
    any range in ranges {
      encloses(range.speeds, difference.span.speeds) and range.verdict == difference.verdict
    }
  })
    and every range in ranges {
      every bandwidth in range.speeds.from..=range.speeds.to {
        any difference in differences { covers(difference.span.speeds, bandwidth) }
      }
    }
}

// Joins the differences that touch and have the same verdict. Those with a gap between them stay
// apart, since the selections agree there, and a range that covered it would say that they don't.
pub fn join(differences: [Difference]) -> List<Range> {
  proved require is_ascending(differences)
  proved require every difference in differences {
    difference.span.speeds.from <= difference.span.speeds.to
  }

  claim is_joined(result)
  claim is_brief_form(differences, result)

  var ranges = List<Range>()
  for at, difference in differences {
    invariant if at > 0 {
      ranges[ranges.size - 1].speeds.to == differences[at - 1].span.speeds.to
    }

    Difference { span, verdict } = difference
    if ranges.last() is some(last)
        and last.speeds.to + 1 == span.speeds.from
        and last.verdict == verdict {
      ranges[ranges.size - 1].speeds.to = span.speeds.to
    } else {
      ranges.push(Range { speeds: span.speeds, verdict })
    }
  }

  ranges
}

// The brief form covers just the speeds at which the selections differ, as the full form does.
pub proof fn the_brief_form_is_exact(ladder: Ladder, differences: [Difference], ranges: [Range]) {
  require is_exact(ladder, speeds_of(differences)), is_brief_form(differences, ranges)
  claim is_exact(ladder, ranges.map(range => range.speeds))
}
