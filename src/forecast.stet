// Works out how one founder's line, or several together, stand after each generation.

import ./bearers
import ./bounds
import ./founders { Founders, Target }
import ./fraction { Fraction }
import ./model
import ./percent { Percent }
import ./ratio
import ./tally { Tally }

pub data Question { few: Size, survival: Target, max_digits: Size }

// `fraction` is the chance of having died out once more, unless it's too long.
pub data Outlook { died_out: Percent, only_a_few: Percent, founders: Founders, fraction: Fraction? }

// Says that an outlook is right for the line after a generation for each tally.
pub spec fn Outlook.is_right(self, tallies: [Tally], question: Question) -> Bool {
  chance = model.extinction(tallies)
  @died_out.shows(chance)
    and @only_a_few.shows(model.only_a_few(tallies, question.few, 1))
    and @founders.are_fewest(chance, question.survival)
    and if @fraction is some(exact) { exact.ratio().equals(chance) } else { true }
}

// Returns an outlook for each generation, whose families are drawn from the tally at its position.
pub fn forecast(tallies: [Tally], question: Question) -> List<Outlook> {
  claim result.size == tallies.size
  claim every at, outlook in result { outlook.is_right(tallies[..at + 1], question) }

  // The chance of having died out never falls, even after rounding.
  claim every at in 1..result.size {
    result[at - 1].died_out.rank() <= result[at].died_out.rank()
  } by {
    model.extinction_never_falls(tallies[..at], tallies[at])
    percent.rounding_keeps_order(
      result[at - 1].died_out,
      model.extinction(tallies[..at]),
      result[at].died_out,
      model.extinction(tallies[..at + 1]),
    )
  }

  var outlooks = List<Outlook>()
  for done in 0..tallies.size {
    invariant outlooks.size == done

    // Each outlook shows its own generation's true chance, which is why their order carries over.
    invariant every at, outlook in outlooks { outlook.is_right(tallies[..at + 1], question) }

    outlooks.push(settle(tallies[..done + 1], question))
  }

  outlooks
}

// Tries finer and finer scales, until the bounds leave only one answer.
fn settle(tallies: [Tally], question: Question) -> Outlook {
  claim result.is_right(tallies, question)

  only_a_few = settle_few(tallies, question.few, 1)
  var scale = bounds.first_scale(tallies)
  loop {
    chance = bounds.extinction(tallies, copy scale)
    if percent.round(chance) is some(died_out)
        and founders.fewest(chance, question.survival) is some(needed) {
      return Outlook {
        died_out,
        only_a_few,
        founders: needed,
        fraction: fraction.extinction(tallies, question.max_digits),
      }
    }

    scale = bounds.finer(scale)
  }
}

// How the lines of several founders stand, taken together.
pub data JointOutlook { died_out: Percent, only_a_few: Percent }

pub spec fn JointOutlook.is_right(self, tallies: [Tally], few: Int, lines: Int) -> Bool {
  @died_out.shows(model.joint_extinction(tallies, lines))
    and @only_a_few.shows(model.only_a_few(tallies, few, lines))
}

// Is like `forecast`, for this many independent lines that all start in the first generation.
pub fn joint_forecast(tallies: [Tally], few: Size, lines: Size) -> List<JointOutlook> {
  claim result.size == tallies.size
  claim every at, outlook in result { outlook.is_right(tallies[..at + 1], few, lines) }

  // The chance of having died out never falls, even after rounding.
  claim every at in 1..result.size {
    result[at - 1].died_out.rank() <= result[at].died_out.rank()
  } by {
    model.extinction_never_falls(tallies[..at], tallies[at])
    ratio.power_keeps_order(
      model.extinction(tallies[..at]),
      model.extinction(tallies[..at + 1]),
      lines,
    )
    percent.rounding_keeps_order(
      result[at - 1].died_out,
      model.joint_extinction(tallies[..at], lines),
      result[at].died_out,
      model.joint_extinction(tallies[..at + 1], lines),
    )
  }

  List.filled_by(tallies.size, at => JointOutlook {
    died_out: settle_joint_extinction(tallies[..at + 1], lines),
    only_a_few: settle_few(tallies[..at + 1], few, lines),
  })
}

fn settle_joint_extinction(tallies: [Tally], lines: Size) -> Percent {
  claim result.shows(model.joint_extinction(tallies, lines))

  var scale = bounds.first_scale(tallies)
  loop {
    chance = bounds.extinction(tallies, copy scale).power(lines)
    if percent.round(chance) is some(rounded) { return rounded }
    scale = bounds.finer(scale)
  }
}

// This is the costly part, so it has its own scale. A large founder count needs a far finer one.
fn settle_few(tallies: [Tally], few: Size, lines: Size) -> Percent {
  claim result.shows(model.only_a_few(tallies, few, lines))

  var scale = bounds.first_scale(tallies)
  loop {
    chance = bearers.only_a_few(tallies, few, copy scale, lines)
    if percent.round(chance) is some(rounded) {
      proof percent.rounding_ignores_form(
        rounded,
        chance.exact,
        model.only_a_few(tallies, few, lines),
      )
      return rounded
    }

    scale = bounds.finer(scale)
  }
}
