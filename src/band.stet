// Compares accounts of the same results that differ in how noisy they take them to be. A wide band
// holds more results than a narrow one, but makes each of them less likely.
import ./level { Fit, Level, Sample }
import ./noise { least_noise }
import ./segment { Noise, band_width }
import ./times { LogTime }

// Results that scatter normally around a speed.
pub data Band { speed: LogTime, noise: Noise }

// Costs and merits are on the scale of all evidence: twice the logarithm of a likelihood ratio.
const step_cost = F64(segment.penalty / segment.score_unit)

// A new band pays for a step, and a little more for choosing its width.
pub const cost = step_cost + 3.0

// With this much noise, even a result in the middle of a band would be as likely to be a stray.
// That's so if about 1 result in 40 is one, and they're spread over a factor of five.
const stray_noise = 27_000_000.0

// A result is well clear of a band if it's this many standard deviations from its speed.
pub const clearance = 5

// The noise beside a row or a noisy spell is measured from up to this many results.
pub const nearby_count = 30

// Results that scatter by more than this, which is 25%, are simply wild.
pub const wild_noise = 250_000

// Returns the samples' mean and standard deviation.
pub fn Band.of(samples: [Sample]) -> Band {
  require samples.size >= 2

  speed = samples.sum(sample => sample.time) / samples.size
  variance = samples.sum(sample => F64(sample.time - speed).powi(2)) / F64(samples.size - 1)
  deviation = variance.sqrt().to_int() else panic("a time's logarithm is small")
  Band { speed, noise: max(deviation, least_noise) }
}

// The same, but wider for a few samples, which may well understate their noise.
pub fn Band.cautious(samples: [Sample]) -> Band {
  own = Band.of(samples)
  Band { ..own, noise: own.noise + 4 * own.noise / samples.size }
}

// Returns a level's band around one of its speeds.
pub fn Band.at(speed: LogTime, own: Level, samples: [Sample]) -> Band {
  Band { speed, noise: own.noise_at(speed, samples) }
}

// Returns a band for each of a level's speeds.
pub fn of_level(own: Level, samples: [Sample]) -> List<Band> {
  own.speeds().map(speed => Band.at(speed, own, samples))
}

pub fn Band.holds(self, time: LogTime) -> Bool { (time - @speed).abs() < band_width * @noise }

// Whether each band holds the other's speed.
pub fn Band.is_like(self, other: Band) -> Bool { @holds(other.speed) and other.holds(@speed) }

// Whether each of a level's speeds is in one of the bands.
pub fn hold_speeds(bands: [Band], other: Level) -> Bool {
  other.speeds().all(speed => bands.any(each => each.holds(speed)))
}

// Returns the evidence that a result belongs to this band, or 0 if it's likelier to be a stray.
pub fn Band.merit(self, time: LogTime) -> F64 {
  max(2.0 * (stray_noise / F64(@noise)).ln() - (F64(time - @speed) / F64(@noise)).powi(2), 0.0)
}

// How well a sample is accounted for already, which a new band has to beat.
pub data Rival {
  is_held: Bool = false,
  is_first: Bool = false,  // It's its level's first member, whose merit bears the level's cost.
  flips: Bool = false,
  merit: F64 = 0.0,
  exit_cost: F64 = 0.0,  // A band that ends here pays this for the rest of the level to resume.
}

// Whether a band that ended here would cut a level's members in two.
pub fn Rival.goes_on(self) -> Bool { @exit_cost > 0.0 }

pub fn rivals(fit: Fit) -> List<Rival> {
  var found = List.filled(fit.samples.size, Rival {})
  for each in fit.levels {
    // A level that flips pays for its second speed, and for which one each result is at.
    toll = 2.0 * F64(each.speeds().size).ln()
    price = if each.flips() { 1.5 * step_cost } else { step_cost }
    (first, last) = each.ends(fit.samples)
    for at in each.start..each.end {
      sample = fit.samples[at]
      own = Band { speed: each.speed_nearest(sample.time), noise: sample.noise }
      found[at] = Rival {
        is_held: each.holds(sample),
        is_first: at == first,
        flips: each.flips(),
        merit: own.merit(sample.time) - toll - (if at == first { price } else { 0.0 }),
        exit_cost: if first <= at < last { price } else { 0.0 },
      }
    }
  }

  found
}

// Whether these samples are at several steady levels, with one stray at most. Then they show steps
// and not scatter, even if one wide band would be the cheaper account.
pub fn show_steps(rivals: [Rival]) -> Bool {
  rivals.count(rival => rival.is_first) >= 2
    and rivals.count(rival => rival.flips or not rival.is_held) <= 1
}
