test "the commas and brackets are just the characters that fold to one" {
  set_time_limit(120s)
  for code in 0..0x11_0000 {
    c = Char.of(u32(code)) else continue
    plain = words.fold("{c}")
    expect commas.has(c) == (plain == ",")
    expect opening_brackets.has(c) == (plain == "(")
    expect closing_brackets.has(c) == (plain == ")")
  }
}
