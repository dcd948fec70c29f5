// Lists for the tests in this folder to draw, and the words that may stand around them.
import /src/definitions { Definition }
import /src/features { Topic }
import /src/helpers { pick }
import ./meanings { Said, plain_names }

pub table Separator | text: Str {
  comma             | ","
  plain_or          | " or"
  comma_or          | ", or"
}

// A list of two or more single features.
pub data Alternatives { earlier: List<(u8, Separator)>, last_two: [u8; 2] }

pub fn Alternatives.said(self, topic: Topic, last_or: Str) -> Said {
  known = plain_names(topic)
  var text = "", parts = List<Definition>()
  for (draw, separator) in @earlier {
    item = pick(known, draw)
    text += "{item.text}{separator.text} "
    parts.push(item.meant)
  }

  (left, right) = (pick(known, @last_two[0]), pick(known, @last_two[1]))
  Said {
    text: "{text}{left.text}{last_or} a {right.text}",
    meant: :any_of(parts + [left.meant, right.meant]),
  }
}

// A ", or" after just one feature divides the line, unless the next feature has one after it too.
pub type LongList = Alternatives where it.earlier.first() is some((_, :comma | :plain_or))

// Words that start a plain list.
pub const list_denials = "no/not/lacks/lacking/doesn't have/has no/isn't made of/must not be"
pub const list_verbs = "is/are/must be/has/must have/contains/is made of/has some/has to be in a"

// What may stand before a list, and after it, where X is any feature.
pub const list_openings = "/it is/and/or/unless/X/X,/X and/X but/X with/X without/X with no"
  + "/X that has/X, which is/X but not/X and either/either X with/either X or no/X unless/neither"

pub const list_endings = "/in a X/that is X/and X/but not X/, and X/, X/or X/, or X/unless X"
