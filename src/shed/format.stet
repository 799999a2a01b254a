// What's in the file `season`: a line with the rules number, a checksum, and then the season.
part of shed

import sha256

// Raise this number whenever a rule of the game changes. Otherwise the outcome of a week would
// depend on whose version of the program resolved it. rules.tests fails if you forget.
const header = "over the garden fence, rules 2\n"

// Rules 1 only lacked plans ahead, so their seasons carry on. Every save has the new header, or an
// older copy's refusal would give away that somebody has planned ahead.
const rules_1_header = "over the garden fence, rules 1\n"

// It covers the header, so that damage can't turn one rules number into the other.
fn checksum(body: [u8]) -> [u8; 32] { sha256.sha256(concat([header, body])) }

fn to_file(game: Season) -> List<u8> {
  body = game.encode()
  concat([header, checksum(body), body])
}

fn from_file(contents: [u8]) -> Season {
  is_old = contents.starts_with(rules_1_header)
  rest = contents.strip_prefix(if is_old { rules_1_header } else { header })
    else fail Trouble.other_rules
  if rest.size < 32 { fail Trouble.damaged }

  body = rest[32..]
  sum = if is_old { sha256.sha256(body) } else { checksum(body) }
  if sum != rest[..32] { fail Trouble.damaged }
  season.decode(body) else fail Trouble.damaged
}
