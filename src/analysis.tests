import ./masses { Daltons }
import ./samples { chnops }

const plenty = Budget { formulas: 1 << 40, steps: 1 << 40 }

fn ask(
  take table: List<Element>,
  mass: Mass,
  take fragment_masses: List<Mass>,
  tolerance: Tolerance,
) -> Question {
  Question {
    table,
    mass,
    tolerance,
    fragment_masses,
    fragment_tolerance: tolerance,
    checks: Checks {},
    min_fragments: 0,
    budget: plenty,
  }
}

fn best_name(mass: Mass, take fragment_masses: List<Mass>) -> Text {
  analyze(ask(chnops(), mass, fragment_masses, :relative(3))).ranked[0].name
}

expect best_name(302.0427, [152.011, 274.0477, 136.016]) == "C15H10O7"  // quercetin
expect best_name(162.1157, [131.0735, 83.0735]) == "C10H14N2"           // nicotine
expect best_name(305.1991, [136.0524, 169.1467]) == "C18H27NO3"         // capsaicin

// The model's atoms weigh whole daltons, so ties and totals on a window's edge are common.
const small_csv = "symbol,mass,valence,min,max\nH,1,1,0,8\nC,12,4,1,3\nO,16,2,0,2"

type Whole = Int where 1 <= it <= 80
type Margin = Int where 0 <= it <= 3

fn weight(h: Int, c: Int, o: Int) -> Int { h + 12 * c + 16 * o }

fn model_contains(h: Int, c: Int, o: Int, fragment: Int, margin: Int) -> Bool {
  for piece_h in 0..=h {
    for piece_c in 0..=c {
      for piece_o in 0..=o {
        total = weight(piece_h, piece_c, piece_o)
        if total > 0 and (total - fragment).abs() <= margin { return true }
      }
    }
  }

  false
}

test "keeps, ranks and rejects what a plain model does" (
  mass: Whole,
  peaks: List<Whole>,
  margin: Margin,
  min_fragments: Margin,
) {
  table = elements.read_table(small_csv)
  var kept = List<(Int, Int, Text)>(), rejected = List<Text>()
  for h in 0..=8 {
    for c in 1..=3 {
      for o in 0..=2 {
        distance = (weight(h, c, o) - mass).abs()
        if distance > margin { continue }

        name = formulas.name(table, [h, c, o])
        score = peaks.count(peak => model_contains(h, c, o, peak, margin))
        can_bond = h % 2 == 0 and h <= 2 * c + 2 and (c > 1 or h + 2 * o >= 4)
        if can_bond and score >= min_fragments {
          kept.push((-score, distance, name))
        } else {
          rejected.push(name)
        }
      }
    }
  }

  fragment_masses: List<Mass> = peaks.map(peak => Daltons(peak))
  question = ask(table, Daltons(mass), fragment_masses, :absolute(Daltons(margin)))
  answer = analyze(Question { ..question, min_fragments })
  expect answer.is_complete()
  expect answer.ranked.map(one => (-one.score(), one.distance / Daltons(1).units, one.name))
    == kept.sorted()
  expect answer.rejected.map(one => one.name).sorted() == rejected.sorted()
}
