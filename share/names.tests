fn has_property(name: Str) -> Set<Int> {
  var codes = Set<Int>()
  for range in (unicode.property_ranges(name) else never).chunks(2) {
    for code in range[0]..=range[1] { codes.add(code) }
  }

  codes
}

test "of all Unicode's characters, just the controls, the direction marks and one more are refused" {
  (controls, directions) = (has_property("Cc"), has_property("Bidi_Control"))
  unseen = ["White_Space", "Default_Ignorable_Code_Point", "Cf"].map(name => has_property(name))
  for code in 0..=0x10ffff {
    c = Char.of(code) else continue
    expected: Flaw? = if controls.has(code) {
      :control
    } else if directions.has(code) {
      :direction
    } else if code == 0x2800 {
      :braille
    } else {
      none
    }

    is_unseen = unseen.any(codes => codes.has(code))
    expect flaw("A{c}n") == expected
    expect flaw("{c}")
      == if expected is none and is_unseen { some(Flaw.invisible) } else { expected }
  }
}

test "an edition's name may have been saved as a zero-width space, though a person's may not" {
  expect EditionName.of("\u{200b}") is not none and UserName.of("\u{200b}") is none
  expect flaw("\u{200b}") is some(:invisible)
}
