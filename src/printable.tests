fn shown(rest: [u8]) -> Text { show(rest.words().list()) }

expect shown("") == ""
expect shown(" 换芯片\t100%  PASS\r\n") == "换芯片 100% PASS"
expect shown("x".repeat(800)) == "x".repeat(800)

expect shown(concat([[0xff], " pass"]))
  == "%FF#sha256:a8100ae6aa1940d0b663bb31cd466142ebbdbd5187131b92d93818987832eb89 pass"

expect shown("re\u{1b}flash").starts_with("re%1Bflash#sha256:")
expect shown("re\u{2028}flash").starts_with("re%E2%80%A8flash#sha256:")

test "words that differ only past where they're cut are shown differently" {
  start = each("x", "芯", "芯 ", "\u{1}").repeat(801)
  (first, second) = (shown("{start} pass"), shown("{start} fail"))
  expect first != second and first.size <= 800
  expect shown(first) != first
}
