// The repair ticket for the set that the repairman is at.
import ../rules/screen
import ../rules/tally { Tally }

pub fn ticket_for(title: Str, tally: Tally) -> Text {
  missing = screen.cell_count - tally.held
  picture = if missing == 0 { "whole" } else { "{missing.with_noun("grain", "grains")} to go" }
  strays = if tally.strays == 0 { "" } else { ", with {tally.strays.with_noun("stray", "strays")}" }
  "At {title}: {picture}{strays}."
}

expect ticket_for("the news", Tally { held: 3072 }) == "At the news: whole."

expect ticket_for("the news", Tally { held: 3071, heaped: 3, strays: 2 })
  == "At the news: 1 grain to go, with 2 strays."
