import random
import unicode

fn compared(typed: Str) -> List<Text> {
  EntryRow { id: 1, topics: [typed], free_hours: "[]", ranking: [], capacity: none }.parse().topics
}

test "every character in a topic counts as README.md says, and no others are merged" {
  set_time_limit(120s)
  for code in 0..=0x10ffff {
    char = Char.of(u32(code)) else continue
    expected: Text = match code {
      0xad | 0x200b | 0x2060 | 0xfeff => "xz"
      0x2018 | 0x2019 => "x'z"
      0x130 => "xiz"
      else => if char.is_space() { "x z" } else { unicode.name_key("x{char}z") }
    }

    expect compared("x{char}z") == [expected]
  }
}

const unseen: List<Text> = ["", "", "\u{ad}", "\u{200b}", "\u{2060}", "\u{feff}"]
const blanks: List<Text> = [" ", "\t", "\n", "\u{a0}", "\u{2003}", "\u{3000}", " \u{200b} ", "  "]

// Each row is a letter as it's compared, and then other ways to type it.
const letters: List<List<Text>> = [
  ["i", "I", "İ", "I\u{307}", "i\u{307}", "I\u{ad}\u{307}"],
  ["í", "Í", "İ\u{301}"],
  ["ị", "Ị", "İ\u{323}", "Ị\u{307}"],
  ["í\u{307}", "Í\u{307}"],
  ["ı"],
  ["ż", "Z\u{307}"],
  ["é", "É", "e\u{200b}\u{301}"],
  ["'", "‘", "’"],
]

fn draw(edit rng: random.Rng, ways: [Text]) -> Text { ways[rng.below(ways.size)] }

fn draw_gap(edit rng: random.Rng) -> Text { draw(edit rng, unseen) + draw(edit rng, blanks) }

test "however a topic is typed, it's compared by its plain spelling" (seed: Int) {
  var rng = random.new(seed), typed = "", words = List<Text>()
  for at in 0..rng.below(4) {
    if at > 0 or rng.below(2) == 0 { typed += draw_gap(edit rng) }
    var word = ""
    for _ in 0..=rng.below(4) {
      ways = letters[rng.below(letters.size)]
      word += ways[0]
      typed += draw(edit rng, ways) + draw(edit rng, unseen)
    }

    words.push(word)
  }

  if rng.below(2) == 0 { typed += draw_gap(edit rng) }
  if words.is_empty() {
    expect compared(typed) == []
  } else {
    expect compared(typed) == [words.join(" ")]
  }
}

// The limit on a matching's memory is tried with this character (slow/largest_outcome.sh).
test "no character makes a topic longer than U+1D160 does" {
  set_time_limit(120s)
  longest = spelling.key("\u{1d160}").size
  for code in 0..=0x10ffff {
    char = Char.of(u32(code)) else continue
    expect spelling.key("{char}").size <= longest
  }
}
