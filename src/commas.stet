// Works out which joining word each comma stands for.
import ./lists
import ./tokens { Joint, Token }

const nor: List<Text> = ["nor"]

// Reads "neither hot, sweet nor wrapped" as "neither hot nor sweet nor wrapped".
pub fn spell_out_nors(edit line: List<Token>) {
  commas = commas_for_nor(line)
  typed = replace(edit line, [])
  for at, token in take typed {
    if commas.has(at) {
      line.push(Token { kind: :joint(:tight_and), words: nor })
      line.push(Token { kind: :negation, words: nor })
    } else {
      line.push(token)
    }
  }
}

// Finds the commas in each list that starts with a denial and whose next joining word is "nor".
fn commas_for_nor(line: [Token]) -> Set<Int> {
  var found = Set<Int>(), outer = List<List<Int>?>()
  var since_denial: List<Int>? = none
  for at, token in line {
    match token.kind {
      :negation => since_denial = List<Int>()
      :comma => if edit since_denial is some(commas) { commas.push(at) }
      :joint(_) | :unless => if since_denial.take() is some(commas) and token.is_nor() {
        found.extend(commas)
      }
      :open => outer.push(since_denial.take())
      :close => if outer.pop() is some(commas) { since_denial = commas }
      :either | :feature(_, _) | :list_or => {}
    }
  }

  found
}

// A comma in a list stands for the next joining word, as in "hot, sweet or wrapped".
pub fn resolve_commas(edit line: List<Token>) {
  var next = Joint.tight_and, outer = List<Joint>()
  for at in reverse 0..line.size {
    if lists.is_serial_comma(line, at) { line[at].kind = :joint(:tight_or) }
    match line[at].kind {
      :comma => line[at].kind = :joint(next)
      :joint(joint) => next = joint
      :either | :unless => next = :tight_and
      :close => outer.push(replace(edit next, :tight_and))
      // The parser reports a bracket that has no partner.
      :open => if outer.pop() is some(joint) { next = joint }
      :feature(_, _) | :negation | :list_or => {}
    }
  }
}
