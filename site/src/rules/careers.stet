// Following a business from wall to wall. This is given only the chart's bars, so it can give away
// nothing of a sign that she hasn't read.
import ./bars { Bar, bars_of }
import ./directory { Business }
import ./highway { Highway }
import ./notes { Notes }
import ./simulation { Place }

pub data Move { from: Bar, to: Bar }
pub data Career { bars: List<Bar>, moves: List<Move>, years: Int }

pub fn career_of(bars: [Bar], business: Business) -> Career? {
  claim (result is not none) == any bar in bars {
    bar.stay.business == business and bar.stay.ending is :moved(_)
  }

  // It has each of the business's bars and no other, oldest first, and adds up their years.
  claim if result is some(career) {
    is_permutation(career.bars, bars.filter(bar => bar.stay.business == business))
      and (every i in 1..career.bars.size {
        career.bars[i - 1].stay.first <= career.bars[i].stay.first
      })
      and career.years == career.bars.sum(bar => bar.stay.last - bar.stay.first + 1)
  }

  own = bars.filter(bar => bar.stay.business == business).sorted_by(bar => bar.stay.first)
  if not own.any(bar => bar.stay.ending is :moved(_)) { return none }
  Career {
    bars: own,
    moves: moves_among(own),
    years: own.sum(bar => bar.stay.last - bar.stay.first + 1),
  }
}

// It left the one place for the other's mile, and reopened there the next year.
spec fn was_made(move: Move) -> Bool {
  move.from.stay.ending == :moved(move.to.place.lot)
    and move.from.stay.last + 1 == move.to.stay.first
}

// Two bars that are neighbors in a career may have an unread place between them.
fn moves_among(own: [Bar]) -> List<Move> {
  claim every move: Move {
    result.has(move) == (own.has(move.from) and own.has(move.to) and was_made(move))
  }

  var moves = List<Move>()
  for i, from in own {
    invariant every move: Move {
      moves.has(move) == (own[..i].has(move.from) and own.has(move.to) and was_made(move))
    }

    spec earlier = moves
    for j, to in own {
      invariant every move: Move {
        moves.has(move)
          == (earlier.has(move) or (move.from == from and own[..j].has(move.to) and was_made(move)))
      }

      if from.stay.ending == :moved(to.place.lot) and to.stay.first == from.stay.last + 1 {
        moves.push(Move { from, to })
      }
    }
  }

  moves
}

// Whatever she has read, a career agrees with the road itself.
pub proof fn a_career_is_true(road: Highway, notes: Notes, business: Business, career: Career) {
  require career_of(bars_of(road, notes), business) == career

  // She's shown no stranger's place, no wrong years, and no sign that she hasn't read.
  claim every bar in career.bars {
    road.has(bar.place)
      and notes.has_read(road, bar.place)
      and bar.stay == road.layer(bar.place).stay
      and bar.stay.business == business
  }

  // None of its signs that she has read is left out.
  claim every place: Place {
    if road.has(place)
        and notes.has_read(road, place)
        and road.layer(place).stay.business == business {
      any bar in career.bars { bar.place == place }
    }
  }

  // A line joins two of its places exactly when it made that move.
  claim every move: Move {
    career.moves.has(move)
      == (career.bars.has(move.from) and career.bars.has(move.to) and was_made(move))
  }
}
