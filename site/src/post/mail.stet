// A letter as it's sent to a friend, which may have a P.S., and the link that carries it.
import ../rules/letter { Letter }
import ../rules/moves { Side }
import ../rules/postscript { Place, Postscript, Refusal }
import ./pick { Pick }

pub data Mail { pick: Pick, postscript: Postscript? = none }

// What a page's address has after `letter=`, `at=` and `ps=`, which could be anything.
pub data Link { letter: Text?, at: Text? = none, ps: Text? = none }

// What a link leads to. If its P.S. had to be left off, that's the plain letter and the reason.
pub data Opened { mail: Mail, letter: Letter, left_off: Refusal? = none }

pub fn place_code(place: Place) -> Text { "{place.side.name}-{place.row}-{place.column}" }

fn read_place(code: Str) -> Place? {
  (side, some(numbers)) = code.cut('-') else return none
  (row, some(column)) = numbers.cut('-') else return none
  Place { side: try Side.from_name(side), row: try row.to_int(), column: try column.to_int() }
}

// The name that its try is kept under.
pub fn Mail.code(self) -> Text {
  postscript = @postscript else return @pick.code()
  "{@pick.code()}/{place_code(postscript.place)}/{postscript.words}"
}

pub fn Mail.from_code(code: Str) -> Mail? {
  (letter, rest) = code.cut('/')
  pick = try Pick.from_code(letter)
  (at, some(words)) = (rest else return Mail { pick }).cut('/') else return none
  Mail { pick, postscript: Postscript(try read_place(at), words) catch _ { return none } }
}

// The number that it has in the rack. A P.S. makes another letter, which has none.
pub fn Mail.number(self) -> Int? {
  if @pick is :round(number) and @postscript is none { number } else { none }
}

pub fn Mail.link(self) -> Link {
  postscript = @postscript else return Link { letter: @pick.code() }
  Link { letter: @pick.code(), at: place_code(postscript.place), ps: postscript.words }
}

// A link that names no letter opens the usual one.
pub fn Link.open(self, usual: Pick) -> Opened {
  pick = @pick() else usual
  plain = Opened { mail: Mail { pick }, letter: pick.letter() }
  if @at is none and @ps is none { return plain }
  {
    postscript = @postscript()
    Opened { mail: Mail { pick, postscript }, letter: postscript.added_to(plain.letter) }
  } catch refusal {
    Opened { ..plain, left_off: refusal }
  }
}

fn Link.pick(self) -> Pick? { Pick.from_code(try @letter) }

fn Link.postscript(self) -> Postscript {
  // It wasn't meant for whichever letter opens in place of its own.
  if @pick() is none { fail Refusal.no_face }
  Postscript(read_place(@at else "") else fail Refusal.no_face, @ps else "")
}
