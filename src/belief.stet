// How likely each of a vehicle's faults is, and how much a test would reveal. It assumes that the
// vehicle has one fault, and that findings are independent once that fault is known.
import ./catalog { Name, Odds, Percent }

pub type Probability = Decimal(4)

// Information, in millionths of a bit. A test passes or fails, so it can't give more than one bit.
pub type Gain = Int where 0 <= it <= 1_000_000

// The likeliest fault has this weight, and the others are in proportion to it.
const top_weight = 1 << 40

type Weight = Int where 0 <= it <= top_weight

// A fault's prior probability is in proportion to its count.
pub data Prior { fault: Name, count: Int } where count > 0

// A symptom or a test's failure, and whether the vehicle showed it. Only a result that was
// reported has a `test_name`.
pub data Finding { odds: Odds, is_present: Bool, test_name: Name? = none }

// `remoteness` grows as a fault gets less likely. It orders faults whose weights round to the same.
data Suspect { fault: Name, weight: Weight, remoteness: Int }

pub type Belief { suspects: List<Suspect> } where suspects.any(suspect => suspect.weight > 0)

pub data Ranked { fault: Name, probability: Probability }

pub spec fn Belief.faults(self) -> [Name] { @suspects.map(suspect => suspect.fault) }

// Applies Bayes' rule. It adds logarithms, since a product of many chances would underflow.
pub fn Belief.new(priors: [Prior], findings: [Finding]) -> Belief {
  require not priors.is_empty()
  claim result.faults() == priors.map(prior => prior.fault)

  scores = priors.map(prior => {
    F64(prior.count).ln() + findings.sum(finding => finding.chance(prior.fault).ln())
  })

  top_score = scores.max() else panic("there's at least one fault")
  suspects = List.filled_by(priors.size, i => {
    gap = top_score - scores[i]
    Suspect {
      fault: priors[i].fault,
      weight: weight_of((-gap).exp()),
      remoteness: remoteness_of(gap),
    }
  })

  Belief { suspects }
}

// How many in 100 vehicles with this fault would give this finding.
pub fn Finding.percent(self, fault: Str) -> Percent {
  percent = @odds.percent(fault)
  if @is_present { percent } else { 100 - percent }
}

fn Finding.chance(self, fault: Str) -> F64 { F64(@percent(fault)) / 100.0 }

fn weight_of(ratio: F64) -> Weight {
  (ratio * F64(top_weight)).round().to_int(0, top_weight) else panic("no fault beats the top one")
}

// It's rounded to billionths, so that the floats' error doesn't reorder equally likely faults.
fn remoteness_of(score_gap: F64) -> Int {
  (score_gap * 1e9).round().to_int() else panic("no chance is 0, so every score is finite")
}

// Lists the faults with the likeliest first, and equals in the catalog's order.
pub fn Belief.ranking(self) -> List<Ranked> {
  // **Probabilities add up to one,** even as they're rounded for display.
  claim result.sum(ranked => ranked.probability.units) == 10_000
  claim every ranked in result { ranked.probability >= 0 }
  claim result.size == @suspects.size

  // **It names each fault once.**
  claim is_permutation(result.map(ranked => ranked.fault), @faults())

  // **The likeliest comes first,** and each fault is shown with its own share of the weight,
  // rounded up or down.
  spec order = @by_weight()
  spec total = @suspects.sum(suspect => suspect.weight)
  claim every i, ranked in result {
    ranked.fault == order[i].fault
      and -total < ranked.probability.units * total - 10_000 * order[i].weight < total
  }

  // split_by_weights doesn't claim that its rounding keeps the order.
  tested claim every i in 1..result.size { result[i - 1].probability >= result[i].probability }

  suspects = @by_weight()
  certainty: Probability = 1
  shares = certainty.split_by_weights(suspects.map(suspect => suspect.weight))
    else panic("some fault has weight")

  ranking =
    List.filled_by(suspects.size, i => Ranked { fault: suspects[i].fault, probability: shares[i] })
  prove ranking.map(ranked => ranked.fault) == suspects.map(suspect => suspect.fault)
  proof permutation_map(suspects, @suspects, suspect => suspect.fault)
  ranking
}

fn Belief.by_weight(self) -> List<Suspect> {
  claim is_permutation(result, @suspects)
  claim every i in 1..result.size { result[i - 1].weight >= result[i].weight }

  @suspects.sorted_by(suspect => (-suspect.weight, suspect.remoteness))
}

// How much a test with these odds is expected to reduce the uncertainty about the fault. That
// equals the uncertainty of its result, less what would be left of that if the fault were known.
pub fn Belief.expected_gain(self, failure: Odds) -> Gain {
  total = @suspects.sum(suspect => F64(suspect.weight))
  var chance_of_failure = 0.0, noise = 0.0
  for suspect in @suspects {
    probability = F64(suspect.weight) / total
    chance = F64(failure.percent(suspect.fault)) / 100.0
    chance_of_failure += probability * chance
    noise += probability * entropy(chance)
  }

  // Rounding takes away the floats' error, so that a useless test gets exactly 0.
  bits = entropy(chance_of_failure) - noise
  (bits * 1e6).round().to_int(0, 1_000_000) else panic("a test gives from 0 to 1 bit")
}

// The uncertainty, in bits, of something that has this chance, which is never 0 or 1.
fn entropy(chance: F64) -> F64 {
  -chance * chance.log2() - (1.0 - chance) * (1.0 - chance).log2()
}
