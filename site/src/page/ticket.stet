// The repair ticket for the set that the repairman is at.
import ../engine
import ../programs/listings
import ../rules/screen
import ../rules/tally { Tally }
import ../world { World }

pub fn ticket_in(world: World) -> Text {
  set = world.repairman.target.set
  ticket = ticket_for(world.televisions[set].program.title, world.tallies[set])
  away = engine.away(world.wall, set) else return ticket
  "{ticket} {whereabouts(away.count, world.televisions[away.most_in].program.title)}"
}

// No ticket takes more room than this one.
pub const longest_ticket: Text = longest()

// What counts is the number of digits, and no digit is wider than a 0. A set can hold all 33,792
// grains of the other eleven as strays, and have all 3,072 of its own away.
const widest_strays = 30_000
const widest_away = 3000

fn longest() -> Text {
  titles = listings.programs().map(program => program.title)
  title = titles.max_by(each_title => each_title.size) else panic("there are twelve programs")
  "{ticket_for(title, Tally { strays: widest_strays })} {whereabouts(widest_away, title)}"
}

test "the ticket has room for the most strays, and for all of a set's own to be away" {
  for title in listings.programs().map(program => program.title) {
    line = "{ticket_for(title, Tally { strays: 33_792 })} {whereabouts(3072, title)}"
    expect line.size <= longest_ticket.size
  }
}

fn ticket_for(title: Str, tally: Tally) -> Text {
  missing = screen.cell_count - tally.held
  picture = if missing == 0 { "whole" } else { "{missing.with_noun("grain", "grains")} to go" }
  strays = if tally.strays == 0 { "" } else { ", with {tally.strays.with_noun("stray", "strays")}" }
  "At {title}: {picture}{strays}."
}

expect ticket_for("the news", Tally { held: 3072 }) == "At the news: whole."

expect ticket_for("the news", Tally { held: 3071, heaped: 3, strays: 2 })
  == "At the news: 1 grain to go, with 2 strays."

fn whereabouts(count: Int, host: Str) -> Text {
  if count == 1 { return "1 of its own is in {host}." }
  "{count.with_commas()} of its own are in other sets, and {host} has most."
}

expect whereabouts(1, "the ballet") == "1 of its own is in the ballet."
