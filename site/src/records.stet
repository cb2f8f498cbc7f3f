// The best that the player has done with each batch.
import json { Json }
import ./menu { Pick, batch_count }

pub type Stars = Int where 0 <= it <= 3

pub data Best { stars: Stars = 0, cents: Int = 0 }
pub Best is Json

pub data Records { bests: Map<Pick, Best> = Map() }
pub Records is Json

pub fn Records.best(self, pick: Pick) -> Best { @bests.get(pick) else Best {} }

// The most stars and the most cents may come from different tries.
pub fn Records.add(edit self, pick: Pick, score: Best) {
  claim @best(pick).stars == max(score.stars, old @best(pick).stars)
  claim @best(pick).cents == max(score.cents, old @best(pick).cents)

  claim every other: Pick { other == pick or @best(other) == (old self).best(other) }

  // Playing never costs anyone what they've earned, on this batch or another.
  claim every other: Pick {
    @best(other).stars >= (old self).best(other).stars
      and @best(other).cents >= (old self).best(other).cents
  }

  before = @best(pick)
  @bests[pick] = Best {
    stars: max(before.stars, score.stars),
    cents: max(before.cents, score.cents),
  }
}

pub fn Records.numbered_stars(self) -> Int {
  var stars = 0
  for number in 1..=batch_count { stars += @best(:numbered(number)).stars }
  stars
}
