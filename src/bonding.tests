import ./samples { chnops }

fn faults_of(formula: [Count], checks: Checks = Checks {}) -> List<Fault> {
  faults(count_bonds(chnops(), formula), checks)
}

const benzene: List<Count> = [6, 6, 0, 0, 0, 0]
const methyl: List<Count> = [3, 1, 0, 0, 0, 0]

expect faults_of(benzene) == []
expect faults_of(methyl) == [:breaks(:parity), :breaks(:partners)]
expect faults_of([6, 1, 0, 0, 0, 0]) == [:breaks(:connected)]

expect faults_of(methyl, Checks { skipped: [:parity] }) == [:breaks(:partners)]
expect faults_of(benzene, Checks { min_dbe: 4, max_dbe: 4 }) == []
expect faults_of(benzene, Checks { min_dbe: 5 }) == [:dbe_below(5)]
expect faults_of(benzene, Checks { max_dbe: 3 }) == [:dbe_above(3)]

// Tries every way to pair the free ends. Atoms that are joined already have the same group.
fn can_be_drawn(free: [Int], groups: [Int]) -> Bool {
  atom = free.find_where(ends => ends > 0) else return groups.all(group => group == groups[0])
  for other in atom + 1..free.size {
    if free[other] == 0 { continue }
    var left = copy free
    left[atom] -= 1
    left[other] -= 1
    joined = groups.map(group => if group == groups[other] { groups[atom] } else { group })
    if can_be_drawn(left, joined) { return true }
  }

  false
}

test "a small formula is rejected just when no molecule can be drawn from it" {
  formula: List<Count> = [each(0..=5), each(0..=2), each(0..=1), each(0..=2), 0, 0]
  var valences = List<Int>()
  for i, element in chnops() { valences.grow_by(formula[i], element.valence) }
  if valences.is_empty() { return }

  expect faults_of(formula).is_empty()
    == can_be_drawn(valences, List.filled_by(valences.size, i => i))
}
