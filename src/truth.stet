// Logic with three values, so that what nobody has said yet can't be mistaken for a no.

pub type Truth = yes | no | unknown

pub fn Truth.of(holds: Bool) -> Truth {
  if holds { :yes } else { :no }
}

pub fn all_of(truths: [Truth]) -> Truth {
  claim (result == :yes) == every truth in truths { truth == :yes }
  claim (result == :no) == any truth in truths { truth == :no }

  if truths.has(:no) { :no } else if truths.has(:unknown) { :unknown } else { :yes }
}

pub fn any_of(truths: [Truth]) -> Truth {
  claim (result == :yes) == any truth in truths { truth == :yes }
  claim (result == :no) == every truth in truths { truth == :no }

  if truths.has(:yes) { :yes } else if truths.has(:unknown) { :unknown } else { :no }
}

// Combines the outcomes for each answer that the forms give to one question. If the forms disagree,
// the outcome is still known when it's the same whichever of them is right.
pub fn unanimous(truths: [Truth]) -> Truth {
  claim (result == :yes) == (truths.size > 0 and every truth in truths { truth == :yes })
  claim (result == :no) == (truths.size > 0 and every truth in truths { truth == :no })

  first = truths.first() else return :unknown
  if truths.all(truth => truth == first) { first } else { :unknown }
}

expect all_of([:yes, :unknown]) == :unknown
expect all_of([:no, :unknown]) == :no
expect any_of([:no, :unknown]) == :unknown
expect any_of([:yes, :unknown]) == :yes
expect unanimous([]) == :unknown
expect unanimous([:yes, :no]) == :unknown
expect unanimous([:no, :no]) == :no
