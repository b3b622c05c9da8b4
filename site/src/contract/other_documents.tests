// Checks that a part of another document ranks nothing.
import ./fixtures { ending_in }
import ./helpers { contract_of, ranked, readings_of }

test "a statute's section never ranks this contract's clause of the same number" {
  expect ranked("Subject to section 2 of the 1996 Act, pay.") == ""
  expect ranked("Subject to paragraph 2 of Schedule 1 of the Act, pay.") == ""
}

test "any kind of part of another document is a mention of that, and nothing more" {
  part = each(
    "section 2",
    "sections 2.1 to 2.3",
    "Schedule 1",
    "paragraph 2 of Schedule 1",
    "paragraph (a) of section 2",
    "section 2 (as amended)",
  )
  for document in [
    "of the Act", "of the 1996 Act", "of the Contract Act 1872", "to the Data Protection Act 2018",
    "UK GDPR", "of the applicable Order Form", "of such Order Form", "of that agreement",
  ] {
    // It's to be checked if "of" follows a number that this contract has too.
    is_guess = part.starts_with("section") and document.starts_with("of")
    read = contract_of(ending_in("Subject to {part} {document}, pay."))
    expect (document, readings_of(read))
      == (document, "3.1 mentions another document{if is_guess { "?" } else { "" }}")
  }
}
