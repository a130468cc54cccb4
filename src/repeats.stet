// Decides which of the fragments' masses count, and which only repeat one that was read before.
import ./masses { Mass, Tolerance, Window, is_within_tolerance }

// A mass that's left out, since it's within the tolerance of an earlier one that counts.
pub data Repeat { mass: Mass, earlier: Mass }

// Each list is in the order given. A mass that's given again exactly adds nothing to either.
pub data Separated { counted: List<Mass>, left_out: List<Repeat> }

pub fn separate(given: [Mass], tolerance: Tolerance) -> Separated {
  claim counts_each_fragment_once(result.counted, given, tolerance)

  // Each of the others is named once, with the first mass that it's within the tolerance of.
  claim names_the_rest(result.left_out, result.counted, given, tolerance)

  var counted = List<Mass>(), left_out = List<Repeat>()
  var seen = Set<Mass>(), windows = List<Window>()
  for at, mass in given {
    invariant counts_each_fragment_once(counted, given[..at], tolerance)
    invariant names_the_rest(left_out, counted, given[..at], tolerance)
    invariant every other: Mass { seen.has(other) == given[..at].has(other) }
    invariant windows == counted.map(one => masses.window(one, tolerance))

    if not seen.add(mass) { continue }
    if windows.find_where(window => window.low <= mass.units <= window.high) is some(i) {
      left_out.push(Repeat { mass, earlier: counted[i] })
    } else {
      counted.push(mass)
      windows.push(masses.window(mass, tolerance))
    }
  }

  Separated { counted, left_out }
}

// The masses that count are in the order given, and none is within the tolerance of an earlier one.
// Any other mass that was given is within the tolerance of an earlier one that counts.
pub spec fn counts_each_fragment_once(
  counted: [Mass],
  given: [Mass],
  tolerance: Tolerance,
) -> Bool {
  (every mass in counted { given.has(mass) })
    and (every j in 0..counted.size {
      every i in 0..j {
        not is_within_tolerance(counted[j].units, counted[i], tolerance)
          and is_given_before(given, counted[i], counted[j])
      }
    })
    and every j, mass in given {
      any i in 0..=j {
        counted.has(given[i]) and is_within_tolerance(mass.units, given[i], tolerance)
      }
    }
}

spec fn is_given_before(given: [Mass], early: Mass, late: Mass) -> Bool {
  every j, mass in given {
    if mass == late {
      any i in 0..j { given[i] == early }
    }
  }
}

spec fn names_the_rest(
  left_out: [Repeat],
  counted: [Mass],
  given: [Mass],
  tolerance: Tolerance,
) -> Bool {
  left_out.all_distinct(repeat => repeat.mass)
    and (every mass in given {
      counted.has(mass) or any repeat in left_out { repeat.mass == mass }
    })
    and every repeat in left_out {
      given.has(repeat.mass) and not counted.has(repeat.mass) and any j, earlier in counted {
        earlier == repeat.earlier
          and is_within_tolerance(repeat.mass.units, earlier, tolerance)
          and every i in 0..j {
            not is_within_tolerance(repeat.mass.units, counted[i], tolerance)
          }
      }
    }
}
