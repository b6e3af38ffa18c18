// Works out how one founder's line stands after each generation.

import ./fraction { Fraction }
import ./tally { Tally }

pub data Question { max_digits: Size }

// `fraction` is the chance of having died out, unless it's too long.
pub data Outlook { fraction: Fraction? }

// Returns an outlook for each generation, whose families are drawn from the tally at its position.
pub fn forecast(tallies: [Tally], question: Question) -> List<Outlook> {
  List.filled_by(tallies.size, at => outlook(tallies[..at + 1], question))
}

fn outlook(tallies: [Tally], question: Question) -> Outlook {
  Outlook { fraction: fraction.extinction(tallies, question.max_digits) }
}
