// Reads a definition. From the loosest to the tightest, its parts are joined by "unless", ", or",
// ", and", "or" and "and".
import ./definitions { Definition, conjunction, disjunction }
import ./features { Topic }
import ./phrasing
import ./tokens { Joint, Kind, Token }

pub type Problem =
  | unknown_word(Text)
  | unclear_human
  | missing_feature
  | unmatched_bracket
  | too_deep

type Parser { tokens: List<Token>, at: Size = 0 }

pub fn parse(topic: Topic, line: [Text]) -> Definition {
  found = tokens.read(topic, line) catch e { fail Problem.unknown_word(e.word) }
  if phrasing.has_unclear_human(found) { fail Problem.unclear_human }

  var parser = Parser { tokens: found }
  definition = parser.definition() catch TooDeep(_) { fail Problem.too_deep }
  if parser.peek() is not none { fail Problem.unmatched_bracket }
  definition
}

fn Parser.peek(self) -> Kind? { @tokens.get(@at)?.kind }

fn Parser.eat(edit self, kind: Kind) -> Bool {
  if @peek() != kind { return false }
  @at += 1
  true
}

// A second "unless" makes an exception to the first one's exception.
fn Parser.definition(edit self) -> Definition {
  max_depth 100

  rule = @series(:loose_or)
  if @eat(:unless) { :unless(rule, @definition()) } else { rule }
}

fn Parser.series(edit self, joint: Joint) -> Definition {
  max_depth 400  // Each bracket passes through here once for each kind of joint.

  var parts = List<Definition>()
  loop {
    parts.push(match joint {
      :loose_or => @series(:loose_and)
      :loose_and => @series(:tight_or)
      :tight_or => @series(:tight_and)
      :tight_and => @term()
    })

    // "Bread without meat" needs no "and".
    is_implied = @peek() is some(:feature(_, _) | :negation | :either | :open)
    if not is_implied and not @eat(:joint(joint)) { return joined(joint, parts) }
  }
}

fn Parser.term(edit self) -> Definition {
  max_depth 100

  if @eat(:negation) { return :negated(@term()) }

  if @eat(:either) {
    var parts: List<Definition> = [@term()]
    while @eat(:joint(:tight_or)) { parts.push(@term()) }
    return disjunction(parts)
  }

  if @eat(:open) {
    inner = @definition()
    if not @eat(:close) { fail Problem.unmatched_bracket }
    return inner
  }

  @adjacent_features()
}

// Features side by side make one term, as in "two slices of bread".
fn Parser.adjacent_features(edit self) -> Definition {
  var parts = List<Definition>()
  while @peek() is some(:feature(feature, is_present)) {
    parts.push_unique(if is_present { :has(feature) } else { :negated(:has(feature)) })
    @at += 1
  }

  if parts.is_empty() { fail Problem.missing_feature }
  conjunction(parts)
}

fn joined(joint: Joint, parts: [Definition]) -> Definition {
  match joint {
    :loose_and | :tight_and => conjunction(parts)
    :loose_or | :tight_or => disjunction(parts)
  }
}
