// What's on each set, in the order that the sets are numbered.
import ../rules/sets
import ./films { ballet, cartoon, monster, western }
import ./outdoors { football, moon_shot, reef, regatta }
import ./program { Program }
import ./studio { cooking, news, test_card, weather }

pub fn programs() -> List<Program> {
  top = [weather(), western(), moon_shot(), test_card()]
  middle = [cartoon(), news(), football(), cooking()]
  bottom = [reef(), monster(), regatta(), ballet()]
  top[..] + middle + bottom
}

test "every set has a picture of its own, with no cell left unpainted" {
  pictures = programs().map(program => program.colors())
  expect Set.of(pictures).size == 12
  expect pictures.all(colors => colors.all(color => color & 0xffffff != 0))
}

test "each set that has a name shows that program" {
  named = [sets.test_card, sets.cartoon, sets.news, sets.football, sets.cooking_show]
  expect named.map(set => programs()[set].title)
    == ["the test card", "the cartoon", "the news", "the football", "the cooking show"]
}
