// Decides which of the fragments' masses count, and which only repeat a peak that was read before.
import ./masses { Mass, Tolerance, is_within_tolerance }

// The masses that count are in the order given, and none is within the tolerance of an earlier one.
// Any other mass that was given is within the tolerance of an earlier one that counts.
pub spec fn has_each_peak_once(counted: [Mass], given: [Mass], tolerance: Tolerance) -> Bool {
  (every mass in counted { given.has(mass) })
    and (every j in 0..counted.size {
      every i in 0..j {
        not is_within_tolerance(counted[j].units, counted[i], tolerance)
          and is_given_before(given, counted[i], counted[j])
      }
    })
    and every j, mass in given {
      any i in 0..=j {
        counted.has(given[i]) and is_within_tolerance(mass.units, given[i], tolerance)
      }
    }
}

spec fn is_given_before(given: [Mass], early: Mass, late: Mass) -> Bool {
  every j, mass in given {
    if mass == late {
      any i in 0..j { given[i] == early }
    }
  }
}
