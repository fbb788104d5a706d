// Takes names with spaces between them, and sorts them from back to front.
fn is_in_order(names: Str) -> Bool {
  names.words().list().reversed().sorted_by(name => sort_key(name)).join(" ") == names
}

// These are in the order of glibc 2.36's strcoll under en_US.UTF-8. test/alphabet.py has many more.
expect is_in_order(
  "$RECYCLE.BIN 1 apps Documents Éditions Fonts _photos2024 photos-2024 photos_2024 photos2024"
)

expect is_in_order("a A á Á à À â å ä ã ae AE æ Æ af c ç Ç d ð Ð e ë")
expect is_in_order("cote Cote coté côte côté n ñ o ö õ ø ss SS ß st y ý ÿ z þ Þ")
expect is_in_order("$_a _$a 12_a 12a 1_2a 1_a _1a 1__a 1a a~b a×b a÷b ab ab_")

test "other characters, and bytes that aren't UTF-8, come last and by their bytes" {
  expect is_in_order("z þ ¡ Œ œ Я 字")
  expect sort_key("字")[..] < sort_key([0xff])[..] and sort_key([0xc3])[..] > sort_key("þ")[..]
}

test "a name has its place whatever its bytes" (name: List<u8>) {
  expect sort_key(concat(["a", name]))[..] < sort_key(concat(["B", name]))[..]
}
