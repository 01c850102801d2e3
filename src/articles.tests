test "the joiners are just the characters that fold to an apostrophe or a hyphen" {
  set_time_limit(120s)
  for code in 0..0x11_0000 {
    c = Char.of(u32(code)) else continue
    expect joiners.has("{c}") == (words.fold("{c}") is "'" | "-")
  }
}
