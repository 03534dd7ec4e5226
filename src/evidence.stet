// Weighs the evidence that two levels really differ. The segmentation supposes that the noise is
// known and that each result is independent, which flatters it on short or wandering histories.
import ./level { Level, Mean, Sample }
import ./segment

// Returns how much evidence a step in this history needs.
pub fn needed(levels: [Level], samples: [Sample]) -> F64 {
  for_independent_results = F64(segment.penalty / segment.score_unit)
  for_guessed_noise = 1.0 + 20.0 / F64(samples.size)
  for_independent_results * for_guessed_noise * for_wandering(levels, samples)
}

// When each residual echoes the one before it, means vary more than their counts suggest, and the
// jumps between neighbors understate the noise. Returns how many times larger a mean's variance is.
fn for_wandering(levels: [Level], samples: [Sample]) -> F64 {
  // These start above 0, so that a history with hardly any noise counts as independent.
  var count = 1.0, squares = 1.0, products = 0.0
  for each in levels {
    var previous = 0.0
    for member in each.members(samples) {
      residual = F64(each.residual(member)) / F64(member.noise)
      count += 1.0
      squares += residual * residual
      products += residual * previous
      previous = residual
    }
  }

  echo = (products / squares).clamp(0.0, 0.8)
  max(squares / count, 1.0) * (1.0 + echo) / (1.0 - echo)
}

// Returns the square of how many standard errors apart two levels are.
pub fn of_step(before: Level, after: Level, samples: [Sample]) -> F64 {
  apart(level.mean(before.members(samples)), level.mean(after.members(samples)))
}

fn apart(first: Mean?, second: Mean?) -> F64 {
  a = first else return 0.0
  b = second else return 0.0
  F64(a.time - b.time).powi(2) / (1.0 / a.weight + 1.0 / b.weight)
}
