// A letter as it's sent to a friend, which may have a P.S., and the link that carries it.
import ../rules/letter { Letter }
import ../rules/moves { Side }
import ../rules/postscript { Place, Postscript, Refusal }
import ./pick { Pick, code_reads_back }
import ./round { stops }

pub data Mail { pick: Pick, postscript: Postscript? = none }

// What a page's address has after `letter=`, `at=` and `ps=`, which could be anything.
pub data Link { letter: Text?, at: Text? = none, ps: Text? = none }

// What a link leads to. If its P.S. had to be left off, that's the plain letter and the reason.
pub data Opened { mail: Mail, letter: Letter, left_off: Refusal? = none }

fn place_code(place: Place) -> Text { "{place.side.name}-{place.row}-{place.column}" }

fn read_place(code: Str) -> Place? {
  (side, some(numbers)) = code.cut('-') else return none
  (row, some(column)) = numbers.cut('-') else return none
  Place { side: try Side.from_name(side), row: try row.to_int(), column: try column.to_int() }
}

// The name that its try is kept under.
pub fn Mail.code(self) -> Text {
  postscript = @postscript else return @pick.code()
  "{@pick.code()}/{place_code(postscript.place)}/{postscript.words}"
}

pub fn Mail.from_code(code: Str) -> Mail? {
  (letter, rest) = code.cut('/')
  pick = try Pick.from_code(letter)
  (at, some(words)) = (rest else return Mail { pick }).cut('/') else return none
  Mail { pick, postscript: Postscript(try read_place(at), words) catch _ { return none } }
}

// The number that it has in the rack. A P.S. makes another letter, which has none.
pub fn Mail.number(self) -> Int? {
  if @pick is :round(number) and @postscript is none { number } else { none }
}

// The P.S., if that's what this scrap is. No story has a scrap that could be mistaken for one.
pub fn Mail.as_postscript(self, scrap: Str) -> Postscript? {
  postscript = try @postscript
  if postscript.scrap() == scrap { postscript } else { none }
}

pub fn Mail.link(self) -> Link {
  postscript = @postscript else return Link { letter: @pick.code() }
  Link { letter: @pick.code(), at: place_code(postscript.place), ps: postscript.words }
}

// A link that names no letter opens the usual one.
pub fn Link.open(self, usual: Pick) -> Opened {
  claim result.mail.pick == (@pick() else usual)
  claim match result.mail.postscript {
    some(postscript) => result.letter == postscript.added_to(result.mail.pick.letter())
    none => result.letter == result.mail.pick.letter()
  }

  // A P.S. is either there as the link has it, or is said to have been left off.
  claim if result.mail.postscript is some(added) { added == @postscript() }
  claim (result.left_off is not none)
    == (result.mail.postscript is none and (@at is not none or @ps is not none))
  claim if @postscript() returns postscript {
    if postscript.added_to(result.mail.pick.letter()) succeeds { result.left_off is none }
  }

  pick = @pick() else usual
  plain = Opened { mail: Mail { pick }, letter: pick.letter() }
  if @at is none and @ps is none { return plain }
  {
    postscript = @postscript()
    Opened { mail: Mail { pick, postscript }, letter: postscript.added_to(plain.letter) }
  } catch refusal {
    Opened { ..plain, left_off: refusal }
  }
}

fn Link.pick(self) -> Pick? { Pick.from_code(try @letter) }

fn Link.postscript(self) -> Postscript {
  // It wasn't meant for whichever letter opens in place of its own.
  if @pick() is none { fail Refusal.no_face }
  Postscript(read_place(@at else "") else fail Refusal.no_face, @ps else "")
}

proof fn place_reads_back(place: Place) {
  require place.row >= 1
  claim read_place(place_code(place)) == place
  claim not place_code(place).has('/')

  cut_join(place.side.name, '-', "{place.row}-{place.column}")
  cut_join("{place.row}", '-', "{place.column}")
}

// A friend's link has the very words and face that it was made with.
pub proof fn link_reads_back(mail: Mail) {
  require if mail.pick is :round(number) { 1 <= number <= stops.size }
  require if mail.postscript is some(postscript) { postscript.place.row >= 1 }
  claim mail.link().pick() == mail.pick
  claim if mail.postscript is some(postscript) {
    mail.link().postscript() returns found and found == postscript
  }

  if mail.postscript is some(postscript) { place_reads_back(postscript.place) }
}

// So no two letters share a try.
pub proof fn mail_code_reads_back(mail: Mail) {
  require if mail.pick is :round(number) { 1 <= number <= stops.size }
  require if mail.postscript is some(postscript) { postscript.place.row >= 1 }
  claim Mail.from_code(mail.code()) == mail
  claim if mail.postscript is none { mail.code() == mail.pick.code() }

  code_reads_back(mail.pick)
  prove not mail.pick.code().has('/')
  if mail.postscript is some(postscript) {
    place_reads_back(postscript.place)
    cut_join(mail.pick.code(), '/', "{place_code(postscript.place)}/{postscript.words}")
  }
}
