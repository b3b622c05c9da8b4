import ./helpers { sentences_in }

fn tokens_in(text: Str) -> List<Text> {
  sentences_in(text).map(sentence => sentence.tokens.map(token => token.text).join("|"))
}

expect tokens_in("See Sub-clause 9.1 (a)(ii) and/or (b), not £1,000.")
  == ["see|sub-clause|9.1(a)(ii)|and/or|(b)|,|not|£|1,000|."]

expect tokens_in("Under clause 9.1. Acme Inc. Pays (Café).")
  == ["under|clause|9.1|.", "acme|inc|.|pays|(|café|)|."]

expect tokens_in("It is “done.” “Fees” means cl. 4.")
  == ["it|is|“|done|.|”", "“|fees|”|means|cl|.|4|."]

expect tokens_in("See Exhibit A. Ask J. Smith.") == ["see|exhibit|a|.", "ask|j|.|smith|."]
expect tokens_in(" ") == []

test "the tokens are the text, in order, without its spaces" (text: Text) {
  written = sentences_in(text).flat_map(sentence => sentence.tokens.map(token => token.written))
  expect written.join("").words().list().join("") == text.words().list().join("")
}
