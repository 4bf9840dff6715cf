// When one concept beats another, despite the uncertainty in both.
import ./figures { Figures, Measure }

pub fn beats(rival: Figures, concept: Figures) -> Bool {
  spec is_never_worse = every m: Measure { rival.range(m).worst <= concept.range(m).best }
  spec is_once_better = any m: Measure { rival.range(m).worst < concept.range(m).best }
  claim result == (is_never_worse and is_once_better)

  Measure.all.all(m => rival.range(m).worst <= concept.range(m).best)
    and Measure.all.any(m => rival.range(m).worst < concept.range(m).best)
}

// The harm would be to lose an idea that turns out better. No results inside the two concepts'
// ranges can overturn the call.
pub proof fn no_result_overturns(
  rival: Figures,
  concept: Figures,
  real_rival: Figures,
  real_concept: Figures,
) {
  require real_rival.is_within(rival) and real_concept.is_within(concept)
  claim if beats(rival, concept) { beats(real_rival, real_concept) }
}

// Concepts can't knock each other out in a circle, and none beats itself or its twin.
pub proof fn has_no_circles(a: Figures, b: Figures, c: Figures) {
  claim not beats(a, a)
  claim not (beats(a, b) and beats(b, a))
  claim if beats(a, b) and beats(b, c) { beats(a, c) }
}
