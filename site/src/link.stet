// How a link spells a cave and its rains. Each rain is one digit: its crack's number, counted from
// 1 as it is under the cloud.
import ./wild/name { Name }

pub fn write_rains(moves: [Int]) -> Text {
  require every crack in moves { 0 <= crack < 9 }
  claim result.size == moves.size
  claim every at, crack in moves { Int(result[at]) == Int('1') + crack }

  var digits = ""
  for crack in moves { digits.push('1' + u8(crack)) }
  digits
}

// Whether the cave has these cracks is for the caller to find out.
pub fn read_rains(digits: Str) -> List<Int>? {
  claim (result is not none) == (every digit in digits.bytes { '1' <= digit <= '9' })
  claim if result is some(moves) {
    moves.size == digits.size and (every at, crack in moves { Int(digits[at]) == Int('1') + crack })
  }

  if not digits.bytes.all(digit => digit is '1'..='9') { return none }
  digits.bytes.map(digit => Int(digit - '1'))
}

// With no rains, this is the cave's plain link.
pub fn address(name: Name, rains: Str = "") -> Href {
  if rains.is_empty() { "/?wild={name.id()}" } else { "/?wild={name.id()}&rains={rains}" }
}
