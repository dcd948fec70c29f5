import ./cabinets
import ./definitions { Definition }
import ./examples { Example }
import ./parser
import ./words

pub fn defined(line: Str) -> Definition { parser.parse(:sandwich, words.split(line)) }

pub fn named(name: Str) -> Example {
  cabinets.of(:sandwich).first_where(example => example.name == name) else panic("no such example")
}
