// The limit on a matching's memory is tried with this character (slow/largest_outcome.sh).
test "no character makes a topic longer than U+1D160 does" {
  set_time_limit(120s)
  longest = unicode.name_key("\u{1d160}").size
  for code in 0..=0x10ffff {
    char = Char.of(u32(code)) else continue
    expect unicode.name_key("{char}").size <= longest
  }
}
