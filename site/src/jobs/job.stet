// The six jobs in the book.
import ../rules/sets { SetId, cartoon, cooking_show, football, news }
import ../rules/settings { Percent, Settings }
import ../rules/tally { Tally }

// The wall as the shop opens; or just its test card, with the rest whole; or a whole wall that has
// settled after a wallop on the football.
pub type Start = opening | one_broken | walloped

pub table Job      | title: Str             | goal: Str                          | start: Start | springiness: Percent | par: Int {
  six_o_clock_news | "The six o'clock news" | "the news"                         | :opening     | 50                   | 8
  both_ends        | "Both ends"            | "the cartoon and the cooking show" | :opening     | 50                   | 16
  neighbors        | "Neighbors"            | "the news and the football"        | :opening     | 50                   | 20
  mind_next_door   | "Mind next door"       | "all twelve"                       | :one_broken  | 0                    | 12
  away_match       | "Away match"           | "the football"                     | :walloped    | 50                   | 20
  closing_time     | "Closing time"         | "all twelve"                       | :opening     | 50                   | 130
}

// Whether a set has to be whole.
pub fn Job.wants(self, set: Int) -> Bool {
  match self {
    :six_o_clock_news => set == news
    :both_ends => set == cartoon or set == cooking_show
    :neighbors => set == news or set == football
    :away_match => set == football
    :mind_next_door | :closing_time => true
  }
}

// The sets that are wanted and aren't whole.
pub fn Job.unmended(self, tallies: [Tally]) -> List<SetId> {
  require tallies.size == sets.count
  claim every set, tally in tallies { result.has(set) == (@wants(set) and tally.held != 3072) }
  claim result.is_empty() == every set, tally in tallies { tally.held == 3072 or not @wants(set) }

  var found = List<SetId>()
  for set, tally in tallies {
    if @wants(set) and not tally.is_whole() { found.push(set) }
  }

  found
}

pub fn Job.settings(self) -> Settings { Settings { springiness: @springiness } }

pub fn Job.next(self) -> Job? { Job.all.get(Int(self) + 1) }

expect Job.both_ends.next() == :neighbors and Job.closing_time.next() is none

pub type Stars = Int where 1 <= it <= 3

pub fn Job.stars_for(self, blows: Int) -> Stars {
  claim (result == 3) == (blows <= @par)
  claim (result == 1) == (2 * blows > 3 * @par)

  if blows <= @par { 3 } else if blows <= @par * 3 / 2 { 2 } else { 1 }
}

expect [8, 9, 12, 13].map(blows => Job.six_o_clock_news.stars_for(blows)) == [3, 2, 2, 1]
expect [130, 131, 195, 196].map(blows => Job.closing_time.stars_for(blows)) == [3, 2, 2, 1]
