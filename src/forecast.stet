// Works out how one founder's line stands after each generation.

import ./bearers
import ./bounds { Scale }
import ./founders { Founders, Target }
import ./fraction { Fraction }
import ./model
import ./percent { Percent }
import ./tally { Tally }

pub data Question { few: Size, survival: Target, max_digits: Size }

// `fraction` is the chance of having died out once more, unless it's too long.
pub data Outlook { died_out: Percent, only_a_few: Percent, founders: Founders, fraction: Fraction? }

// Says that an outlook is right for the line after a generation for each tally.
pub spec fn Outlook.is_right(self, tallies: [Tally], question: Question) -> Bool {
  chance = model.extinction(tallies)
  @died_out.shows(chance)
    and @only_a_few.shows(model.only_a_few(tallies, question.few))
    and @founders.are_fewest(chance, question.survival)
    and if @fraction is some(exact) { exact.ratio().equals(chance) } else { true }
}

// Returns an outlook for each generation, whose families are drawn from the tally at its position.
pub fn forecast(tallies: [Tally], question: Question) -> List<Outlook> {
  claim result.size == tallies.size
  claim every at, outlook in result { outlook.is_right(tallies[..at + 1], question) }

  // The chance of having died out never falls, even after rounding.
  claim every at in 1..result.size {
    result[at - 1].died_out.rank() <= result[at].died_out.rank()
  } by {
    model.extinction_never_falls(tallies[..at], tallies[at])
    percent.rounding_keeps_order(
      result[at - 1].died_out,
      model.extinction(tallies[..at]),
      result[at].died_out,
      model.extinction(tallies[..at + 1]),
    )
  }

  var outlooks = List<Outlook>()
  for done in 0..tallies.size {
    invariant outlooks.size == done

    // Each outlook shows its own generation's true chance, which is why their order carries over.
    invariant every at, outlook in outlooks { outlook.is_right(tallies[..at + 1], question) }

    outlooks.push(settle(tallies[..done + 1], question))
  }

  outlooks
}

// Tries finer and finer scales, until the bounds leave only one answer.
fn settle(tallies: [Tally], question: Question) -> Outlook {
  claim result.is_right(tallies, question)

  var scale = bounds.first_scale(tallies)
  loop {
    if attempt(tallies, question, copy scale) is some(outlook) { return outlook }
    scale = bounds.finer(scale)
  }
}

fn attempt(tallies: [Tally], question: Question, scale: Scale) -> Outlook? {
  claim if result is some(outlook) { outlook.is_right(tallies, question) }

  chance = bounds.extinction(tallies, scale)
  died_out = try percent.round(chance)
  few_chance = bearers.only_a_few(tallies, question.few, scale)
  only_a_few = try percent.round(few_chance)
  proof percent.rounding_ignores_form(
    only_a_few,
    few_chance.exact,
    model.only_a_few(tallies, question.few),
  )
  Outlook {
    died_out,
    only_a_few,
    founders: try founders.fewest(chance, question.survival),
    fraction: fraction.extinction(tallies, question.max_digits),
  }
}
