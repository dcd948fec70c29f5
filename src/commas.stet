// Works out which joining word each comma stands for.
import ./tokens { Joint, Token, nor, starts_nor }

// Reads "neither hot, sweet nor wrapped" as "neither hot nor sweet nor wrapped".
pub fn resolve_nors(edit line: List<Token>) {
  commas = commas_for_nor(line)
  typed = replace(edit line, [])
  for at, token in take typed {
    if commas.has(at) {
      for kind in nor { line.push(Token { kind }) }
    } else {
      line.push(token)
    }
  }
}

// Finds the commas in each list that starts with a denial and whose next joining word is "nor".
fn commas_for_nor(line: [Token]) -> Set<Int> {
  var found = Set<Int>(), outer = List<List<Int>?>()
  var since_denial: List<Int>? = none
  for at, token in line {
    match token.kind {
      :negation(_) => since_denial = List<Int>()
      :comma => if edit since_denial is some(commas) { commas.push(at) }
      :joint(_) | :unless => if since_denial.take() is some(commas) and starts_nor(line, at) {
        found.extend(commas)
      }
      :open => outer.push(since_denial.take())
      :close => if outer.pop() is some(commas) { since_denial = commas }
      :either | :with | :without | :feature(_, _) | :list_or => {}
    }
  }

  found
}

// Resolves just the commas that stand for "and". No list of alternatives can change those.
pub fn resolve_ands(edit line: List<Token>) {
  resolve_where(edit line, joint => joint is :tight_and)
}

// Resolves every comma that's left. One before a plain list looks past it, as it does past a
// bracket.
pub fn resolve_rest(edit line: List<Token>) { resolve_where(edit line, _ => true) }

// A comma stands for the next joining word, as in "hot, sweet or wrapped".
fn resolve_where(edit line: List<Token>, is_wanted: fn(Joint) -> Bool) {
  var next = Joint.tight_and, outer = List<Joint>()
  for at in reverse 0..line.size {
    match line[at].kind {
      :comma => if is_wanted(next) { line[at].kind = :joint(next) }
      :joint(joint) => next = joint
      :either | :with | :without | :unless => next = :tight_and
      :close => outer.push(replace(edit next, :tight_and))
      // The parser reports a bracket that has no partner.
      :open => if outer.pop() is some(joint) { next = joint }
      :feature(_, _) | :negation(_) | :list_or => {}
    }
  }
}
