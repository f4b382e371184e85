// How the search keeps count, when a goal asks for `at_least` some number of pairs to be cleared.
import ./house { Swatch, palette_size, swatches }
import ./puzzle { Choices, Piece, includes, only }

// At least `count` of these pairs of pieces have to be told apart. For each swatch, `distinct`
// holds those that look different from it in every enabled view.
pub data Quota { count: Int, pairs: List<(Size, Size)>, distinct: List<Choices> }

// The choices that could still meet the quota, which are none if it's out of reach. Each pair is
// credited to just one of its pieces, so the sum of what each piece could clear at best is the most
// that they can clear together.
pub fn Quota.narrow(self, choices: [Choices]) -> List<Choices> {
  var gains = List.filled(choices.size, [0; palette_size])
  for (first, second) in @pairs {
    is_first_freer = choices[first].count_ones() >= choices[second].count_ones()
    (at, other) = if is_first_freer { (first, second) } else { (second, first) }
    for swatch in swatches {
      if @could_clear(choices[at], swatch, choices[other]) { gains[at][swatch] += 1 }
    }
  }

  most = gains.map(gain => gain.max() else panic("there are eight colors"))
  spare = most.sum() - @count
  List.filled_by(choices.size, at => {
    var kept = choices[at]
    for swatch in swatches {
      if most[at] - gains[at][swatch] > spare { kept &= ~only(swatch) }
    }

    kept
  })
}

// The pieces that could still clear another pair, if too few are clear while everyone who can stays
// put.
pub fn Quota.undecided(self, pieces: [Piece], choices: [Choices]) -> List<Int> {
  var helpers = List<Int>(), cleared = 0
  for (first, second) in @pairs {
    (one, other) =
      (likeliest(pieces[first], choices[first]), likeliest(pieces[second], choices[second]))
    if includes(@distinct[one], other) {
      cleared += 1
    } else if swatches.any(swatch => @could_clear(choices[first], swatch, choices[second])) {
      if choices[first].count_ones() > 1 { helpers.push(first) }
      if choices[second].count_ones() > 1 { helpers.push(second) }
    }
  }

  if cleared < @count { helpers } else { [] }
}

// Whether a piece may have this swatch, and its neighbor one that looks different from it.
fn Quota.could_clear(self, own: Choices, swatch: Swatch, neighbors: Choices) -> Bool {
  includes(own, swatch) and (@distinct[swatch] & neighbors) != 0
}

fn likeliest(piece: Piece, choices: Choices) -> Swatch {
  if includes(choices, piece.swatch) { piece.swatch } else { choices.trailing_zeros() }
}
