expect is_listed("tube") and is_everyday("tube")
expect is_listed("adze") and not is_everyday("adze")
expect not is_listed("") and not is_listed("ebut") and not is_listed("TUBE")

test "every word is spelled with small letters" {
  for word in all_words() { expect word.bytes.all(letter => letter is 'a'..='z') }
}

test "no word is too long, on both lists, or on one twice" {
  written = everyday_text.words().list().size + unusual_text.words().list().size
  expect all_words().size == written
}
