import bytes { Bytes }
import ./conversation { Ending, Page }
import ./noticeboard { Board }
import ./operation { Operation, Steps }
import ./pattern { Pattern, Square }
import ./puzzle { Level }
import ./village { Village }

pub fn square(name: Str) -> Square { Square.parse(name) else panic("that isn't a square") }

// Makes a pattern from names such as "a1 b2".
pub fn mown(names: Str) -> Pattern { Pattern.of(names.words().map(name => square(name))) }

pub fn all_theories(level: Level) -> List<Steps> {
  var theories: List<Steps> = [[]]
  for _ in 0..puzzle.difficulty(level).steps {
    theories = theories.flat_map(theory => puzzle.vocabulary(level).map(step => theory + [step]))
  }

  theories
}

// Ann has pinned these theories of the first level.
pub fn board_of(theories: [Operation]) -> Board {
  var board = Board()
  for step in theories {
    _ = board.pin([step], "ann", 1, []) catch _ { panic("it was refused") }
  }

  board
}

// A Village with every field open, so that a test can choose the rule or forge a change.
pub data OpenVillage {
  conversation: OpenConversation,
  field: Pattern = Pattern {},
  crop: Int = 20,
  history: List<Ending> = [],
  board: Board = Board(),
}

pub data OpenConversation {
  level: Level,
  rule: Steps,
  album: List<Page> = [],
  question: Pattern? = none,
  experiments_left: Size = 0,
  put_off: Pattern? = none,
}

pub OpenConversation is Bytes { put_off as "postponed" }
pub OpenVillage is Bytes

pub fn OpenVillage.of(village: Village) -> OpenVillage {
  bytes.try_decode<OpenVillage>(bytes.encode(village)) else panic("the two layouts differ")
}

pub fn OpenVillage.close(self) -> Village {
  bytes.try_decode<Village>(bytes.encode(self)) else panic("that breaks a claim of Village's")
}
