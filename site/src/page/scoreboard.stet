// How many pictures are whole, and where the grains are. Each line has room for its longest, which
// style.css takes from `data-longest`.
import ../rules/sets
import ../rules/tally { Score }

// What counts is the number of digits, and no digit is wider than a 0. Up to 12 pictures can be
// whole, and 36,864 grains are enough for all three figures to have five digits at once.
const longest_score = Score { whole: 10, held: 10_000, loose: 10_000, strays: 10_000 }
const longest_headline: Text = headline(longest_score)

// A narrow phone breaks the line only between the figures.
const longest_figures: Text =
  figures(longest_score).map(figure => figure.replace(" ", "\u{a0}")).join(" ")

fn headline(score: Score) -> Text { "{score.whole} of {sets.count} pictures whole" }

fn figures(score: Score) -> [Text; 3] {
  [
    "{score.held.with_commas()} home ·",
    "{score.loose.with_commas()} loose ·",
    "{score.strays.with_commas()} astray",
  ]
}

pub view Scoreboard(score: Score) {
  [home, loose, astray] = figures(score)

  <div class="score">
    <strong role="status" data-longest={longest_headline}>{headline(score)}</strong>
    <small data-longest={longest_figures}>
      <span>{home}</span> " " <span>{loose}</span> " " <span>{astray}</span>
    </small>
  </div>
}

expect longest_figures.replace("\u{a0}", "_") == "10,000_home_· 10,000_loose_· 10,000_astray"
