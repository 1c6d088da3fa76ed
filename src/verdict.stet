// The decision that the sealed plan makes from the findings.
import json { Json }
import ./checks { Checks }
import ./findings { Comparison }
import ./plan { Measure, Number }

pub data Winner { version: Text }

pub type Verdict =
  | winner(Winner)
  | failed_traffic_check
  | too_many_crossovers
  | too_few_visitors
  | tie
  | inconclusive

pub Verdict is Json { tag = :member("outcome") }

pub type Standing = qualified | blocked | ruled_out | undecided
pub data StandingLine { version: Text, standing: Standing, guardrails_missed: List<Text> }

// What the verdict needs of the design and the plan: the names of the control and of the primary
// measure, the smallest gain in that measure that's worth acting on, and the guardrails.
pub data Contest { control: Text, primary: Text, min_gain: Number, guardrails: List<Measure> }

fn is_win(one: Comparison) -> Bool { one.significant and one.effect is some(:better) }
fn is_loss(one: Comparison) -> Bool { one.significant and one.effect is some(:worse) }

// With a cap, it's up to the challenger to show that it's safe. Without one, it's safe until it's
// shown not to be.
fn clears(comparisons: [Comparison], version: Str, guardrail: Measure) -> Bool {
  claim result == is_cleared(comparisons, version, guardrail)

  own = comparisons.filter(it => it.version == version and it.measure == guardrail.name)
  match guardrail.max_loss {
    some(cap) => own.any(it => it.interval is some(found) and found.low >= -cap)
    none => not own.any(is_loss)
  }
}

fn Contest.beats_control(self, one: Comparison) -> Bool {
  one.measure == @primary and is_win(one) and one.gain >= @min_gain
}

fn Contest.falls_short(self, one: Comparison) -> Bool {
  one.measure == @primary
    and (is_loss(one) or (one.interval is some(found) and found.high < @min_gain))
}

fn Contest.qualifies(self, comparisons: [Comparison], one: Comparison) -> Bool {
  @beats_control(one) and @guardrails.all(guardrail => clears(comparisons, one.version, guardrail))
}

fn Contest.control_beats_all(self, comparisons: [Comparison]) -> Bool {
  comparisons.any(it => it.measure == @primary)
    and comparisons.all(it => it.measure != @primary or (is_loss(it) and -it.gain >= @min_gain))
}

// These specs say what README.md does. They share no code with `decide`, which is proved to agree.
spec fn Contest.is_contender(self, comparisons: [Comparison], one: Comparison) -> Bool {
  @is_enough(one)
    and every guardrail in @guardrails { is_cleared(comparisons, one.version, guardrail) }
}

spec fn Contest.is_enough(self, one: Comparison) -> Bool {
  one.measure == @primary
    and one.significant
    and one.effect is some(:better)
    and one.gain >= @min_gain
}

spec fn Contest.is_too_little(self, one: Comparison) -> Bool {
  one.measure == @primary
    and ((one.significant and one.effect is some(:worse))
      or (one.interval is some(found) and @min_gain > found.high))
}

spec fn is_cleared(comparisons: [Comparison], version: Str, guardrail: Measure) -> Bool {
  if guardrail.max_loss is some(cap) {
    any it in comparisons {
      it.version == version
        and it.measure == guardrail.name
        and it.interval is some(found)
        and found.low + cap >= 0
    }
  } else {
    every it in comparisons {
      if it.version == version and it.measure == guardrail.name and it.significant {
        it.effect is not some(:worse)
      }
    }
  }
}

// A contender of another version gained at least as much.
spec fn Contest.is_matched(self, comparisons: [Comparison], one: Comparison) -> Bool {
  any rival in comparisons {
    rival.version != one.version and rival.gain >= one.gain and @is_contender(comparisons, rival)
  }
}

spec fn Contest.is_led_by(self, comparisons: [Comparison], version: Str) -> Bool {
  any one in comparisons {
    one.version == version and @is_contender(comparisons, one) and not @is_matched(comparisons, one)
  }
}

spec fn Contest.is_tied(self, comparisons: [Comparison]) -> Bool {
  any one in comparisons {
    @is_contender(comparisons, one)
      and @is_matched(comparisons, one)
      and every rival in comparisons {
        if @is_contender(comparisons, rival) { rival.gain <= one.gain }
      }
  }
}

// Guardrails have no say in this.
spec fn Contest.is_held_by_control(self, comparisons: [Comparison]) -> Bool {
  (any it in comparisons { it.measure == @primary }) and every it in comparisons {
    if it.measure == @primary {
      it.significant and it.effect is some(:worse) and it.gain <= -@min_gain
    }
  }
}

// What it takes to get each verdict.
pub spec fn Contest.calls_for(
  self,
  verdict: Verdict,
  checks: Checks,
  comparisons: [Comparison],
) -> Bool {
  is_split_as_planned = checks.assigned_split.passed and checks.counted_split.passed
  is_sound = is_split_as_planned and checks.crossover.passed and checks.enough_visitors
  match verdict {
    :failed_traffic_check => not is_split_as_planned
    :too_many_crossovers => is_split_as_planned and not checks.crossover.passed
    :too_few_visitors =>
      is_split_as_planned and checks.crossover.passed and not checks.enough_visitors
    :winner(won) => is_sound
      and (@is_led_by(comparisons, won.version)
        or (won.version == @control and @is_held_by_control(comparisons)))
    :tie => is_sound and @is_tied(comparisons)
    :inconclusive => is_sound
      and not @is_held_by_control(comparisons)
      and every one in comparisons { not @is_contender(comparisons, one) }
  }
}

pub fn Contest.decide(self, checks: Checks, comparisons: [Comparison]) -> Verdict {
  spec is_split_as_planned = checks.assigned_split.passed and checks.counted_split.passed
  spec is_sound = is_split_as_planned and checks.crossover.passed and checks.enough_visitors

  claim @calls_for(result, checks, comparisons)

  // Data that fails a check never has a winner.
  claim (result is :failed_traffic_check) == not is_split_as_planned
  claim if result is :winner(_) { is_sound }

  // A challenger never wins on a result that could be chance, or that's too small to matter.
  claim if result is :winner(won) and won.version != @control {
    any it in comparisons {
      it.version == won.version
        and it.measure == @primary
        and it.significant
        and it.effect is some(:better)
        and it.gain >= @min_gain
    }
  }

  // Nor does one that's been shown to do harm on a guardrail, unless the plan allows some there.
  claim if result is :winner(won) and won.version != @control {
    every it in comparisons {
      if it.version == won.version and it.significant and it.effect is some(:worse) {
        every guardrail in @guardrails {
          guardrail.name != it.measure or guardrail.max_loss is not none
        }
      }
    }
  }

  // And one that has qualified is never denied, except by one that gained at least as much.
  claim every one in comparisons {
    if is_sound and @qualifies(comparisons, one) {
      (result is :winner(won) and won.version == one.version) or any rival in comparisons {
        rival.version != one.version and rival.gain >= one.gain and @qualifies(comparisons, rival)
      }
    }
  }

  // The control never wins while some challenger may be as good on the primary measure.
  claim if result is :winner(won) and every it in comparisons { it.version != won.version } {
    won.version == @control and every it in comparisons {
      if it.measure == @primary { it.significant and it.effect is some(:worse) }
    }
  }

  if not checks.passes_traffic() { return :failed_traffic_check }
  if not checks.crossover.passed { return :too_many_crossovers }
  if not checks.enough_visitors { return :too_few_visitors }

  qualified = comparisons.filter(one => @qualifies(comparisons, one))
  if qualified.max_by(one => one.gain) is some(best) {
    is_tied = qualified.any(rival => rival.version != best.version and rival.gain == best.gain)
    return if is_tied { :tie } else { :winner(Winner { version: best.version }) }
  }

  if @control_beats_all(comparisons) {
    :winner(Winner { version: @control })
  } else {
    :inconclusive
  }
}

// The line has the first standing that applies, and just the guardrails that weren't cleared.
pub spec fn Contest.accounts_for(self, line: StandingLine, comparisons: [Comparison]) -> Bool {
  missed = @guardrails.filter(guardrail => not is_cleared(comparisons, line.version, guardrail))
  line.guardrails_missed == missed.map(guardrail => guardrail.name)
    and line.standing
      == if any one in comparisons {
        one.version == line.version and @is_contender(comparisons, one)
      } {
        Standing.qualified
      } else if any one in comparisons { one.version == line.version and @is_enough(one) } {
        Standing.blocked
      } else if any one in comparisons { one.version == line.version and @is_too_little(one) } {
        Standing.ruled_out
      } else {
        Standing.undecided
      }
}

pub fn Contest.standing_of(self, comparisons: [Comparison], version: Str) -> StandingLine {
  claim result.version == version and @accounts_for(result, comparisons)

  missed = @guardrails.filter(guardrail => not clears(comparisons, version, guardrail))
  standing: Standing = if comparisons.any(it => it.version == version and @beats_control(it)) {
    if missed.is_empty() { :qualified } else { :blocked }
  } else if comparisons.any(it => it.version == version and @falls_short(it)) {
    :ruled_out
  } else {
    :undecided
  }

  StandingLine { version, standing, guardrails_missed: missed.map(guardrail => guardrail.name) }
}
