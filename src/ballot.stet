// One writer's ratings in one round, as they're saved.

pub type Points = Int where 0 <= it <= 100, "Enter a whole number from 0 to 100."

// `writer` is the id of the cowriter who is being rated.
pub data Rating { key writer: Text, points: Points }

// `revision` goes up by one each time that the writer saves ratings for the song, in any round, so
// it's as private as they are. Older rows have 0.
pub data Ballot { ratings: List<Rating>, revision: Int = 0 }

pub fn Ballot.points_for(self, writer: Str) -> Points? {
  claim (result is none) == (every rating in @ratings { rating.writer != writer })
  claim if result is some(points) {
    any rating in @ratings { rating.writer == writer and rating.points == points }
  }

  @ratings.first_where(rating => rating.writer == writer)?.points
}

// Whether it rates each of the other writers once, in order, and nobody else.
pub fn Ballot.rates_all_but(self, rater: Str, writers: [Text]) -> Bool {
  @ratings.map(rating => copy rating.writer) == writers.filter(writer => writer != rater)
}

// Ratings that are all 0 don't say how to divide a portion.
pub fn Ballot.gives_points(self) -> Bool { @ratings.any(rating => rating.points > 0) }
