test "a code and a link name the letter and the P.S. that they were made from" (typed: Text) {
  place = Place { side: :back, row: 2, column: 1 }
  postscript = Postscript(place, "a/b-{typed.first_bytes(20)}")
  for mail in [Mail { pick: :round(2) }, Mail { pick: :round(2), postscript }] {
    expect Mail.from_code(mail.code()) == mail
    expect mail.link().open(usual: :round(1)).mail == mail
  }
}

expect Mail { pick: :round(2) }.code() == "2"

test "only the P.S.'s own scrap is taken for it" {
  postscript = Postscript(Place { side: :back, row: 2, column: 1 }, "Burn this letter.")
  mail = Mail { pick: :round(2), postscript }
  expect mail.as_postscript("P.S. Burn this letter.") == postscript
  expect mail.as_postscript("Burn this letter.") is none
  expect Mail { pick: :round(2) }.as_postscript("P.S. Burn this letter.") is none
}

expect Mail.from_code(each("2/", "2/back-2-1", "2/back-2-1/", "2/up-2-1/Hi", "17/back-2-1/Hi"))
  is none

fn why_left_off(letter: Text?, at: Text?, ps: Text?) -> Refusal? {
  opened = Link { letter, at, ps }.open(usual: :round(2))
  expect opened.mail == Mail { pick: :round(2) } and opened.letter == Pick.round(2).letter()
  opened.left_off
}

test why_left_off {
  "2", none, none                             => none
  none, none, none                            => none
  "2", "back-2-1", none                       => :no_words
  "2", "back-2-1", "  "                       => :no_words
  "2", "back-2-1", "W".repeat(31)             => :too_long
  "2", none, "Hello"                          => :no_face
  "2", "back-2", "Hello"                      => :no_face
  "2", "back-2-1-1", "Hello"                  => :no_face
  "2", "back-2--9223372036854775808", "Hello" => :no_face
  "17", "back-2-1", "Hello"                   => :no_face
  none, "back-2-1", "Hello"                   => :no_face
  "2", "front-1-2", "Hello"                   => :not_blank
  "2", "front-2-2", "Hello"                   => :never_shut
}
