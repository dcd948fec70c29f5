// Reads a definition. From the loosest to the tightest, its parts are joined by "unless", ", or",
// ", and", "or" and "and".
import ./ambiguities
import ./commas
import ./definitions { Definition, conjunction, disjunction, max_levels }
import ./features { Topic }
import ./lists
import ./phrasing
import ./tokens { Denial, Joint, Kind, Token, starts_nor }

pub type Problem =
  | unknown_word(Text)
  | optional_feature
  | unclear_human
  | lone_either
  | missing_feature
  | unmatched_bracket
  | too_deep

// The `max_depth` limits that use this only protect the stack. They leave room for his reading of
// the deepest definition, which can have a bracket as well as a "not" or an "unless" at each level.
const max_groups = max_levels + 1  // The whole line counts as one.

type Parser {
  tokens: [Token],
  at: Size = 0,
  kept_from: Set<Int> = Set(),  // The first "or" from each of these places goes with an "either".
}

pub fn parse(topic: Topic, line: [Text]) -> Definition {
  var found = read_tokens(topic, line)
  lists.bracket_opening_list(edit found)
  parse_tokens(found)
}

// Reads what's added to a definition, where no list counts as an opening one.
pub fn parse_clause(topic: Topic, line: [Text]) -> Definition {
  parse_tokens(read_tokens(topic, line))
}

// Finds the tokens, and settles what each comma and each "or" joins. The order matters, since each
// pass relies on those before it, but none takes back a comma that an earlier one has resolved.
fn read_tokens(topic: Topic, line: [Text]) -> List<Token> {
  var found = tokens.read(topic, line) catch e { fail Problem.unknown_word(e.word) }
  if ambiguities.has_optional_feature(line) { fail Problem.optional_feature }
  if ambiguities.has_unclear_human(found) { fail Problem.unclear_human }

  // An "and" ends a list, so the commas that stand for one have to be known before the lists are.
  commas.resolve_nors(edit found)
  commas.resolve_ands(edit found)

  lists.mark_serial_commas(edit found)
  has_either = found.any(token => token.kind is :either)
  kept = if has_either { ors_kept_by_either(found) } else { Set<Int>() }
  lists.mark_plain_lists(edit found, kept)

  // What any other comma stands for depends on which "or"s the lists have taken.
  commas.resolve_rest(edit found)
  found
}

// Each "either" keeps the "or" that it has when the line is read with no plain lists, so this makes
// a trial reading of a copy. Returns the places of those "or"s.
fn ors_kept_by_either(take trial: List<Token>) -> Set<Int> {
  commas.resolve_rest(edit trial)
  var parser = Parser { tokens: trial }
  _ = parser.whole_line()

  var kept = Set<Int>(), is_looking = false
  for at, token in trial {
    if parser.kept_from.has(at) { is_looking = true }
    if is_looking and token.words.has("or") {
      kept.add(at)
      is_looking = false
    }
  }

  kept
}

fn parse_tokens(found: [Token]) -> Definition {
  var parser = Parser { tokens: found }
  definition = parser.whole_line()
  if definition.is_too_deep() { fail Problem.too_deep }
  definition
}

fn Parser.whole_line(edit self) -> Definition {
  definition = @definition() catch TooDeep(_) { fail Problem.too_deep }
  if @peek() is not none { fail Problem.unmatched_bracket }
  definition
}

fn Parser.peek(self) -> Kind? { @tokens.get(@at)?.kind }

fn Parser.is_at_term(self) -> Bool { @peek() is some(next) and next.starts_term() }

fn Parser.is_at_list(self) -> Bool { @tokens.get(@at) is some(next) and next.starts_list }

fn Parser.eat(edit self, kind: Kind) -> Bool {
  if @peek() != kind { return false }
  @at += 1
  true
}

// A second "unless" makes an exception to the first one's exception.
fn Parser.definition(edit self) -> Definition {
  max_depth 2 * max_groups

  rule = @series(:loose_or)
  if @eat(:unless) { :unless(rule, @definition()) } else { rule }
}

fn Parser.series(edit self, joint: Joint) -> Definition {
  // A bracket passes through here once for each kind of joint, and so may an "either" before it.
  max_depth 8 * max_groups

  var parts = List<Definition>()
  loop {
    parts.push(match joint {
      :loose_or => @series(:loose_and)
      :loose_and => @series(:tight_or)
      :tight_or => @series(:tight_and)
      :tight_and => @term(is_denied: false)
    })

    // "Bread without meat" needs no "and".
    if not @is_at_term() and not @eat(:joint(joint)) { return joined(joint, parts) }
  }
}

fn Parser.term(edit self, is_denied: Bool) -> Definition {
  max_depth 4 * max_groups  // "Without (" is four tokens.

  if @peek() is some(:negation(denial)) {
    @at += 1
    return @denial(denial)
  }

  if @eat(:either) { return @either(is_denied) }

  // "With" and "without" can do without an "or".
  if @peek() is some(:with | :without) {
    is_without = is_denied and @peek() == :without
    @at += 1
    first = @term(is_denied)
    return @alternatives(first, is_denied, is_without)
  }

  if @eat(:open) { return @bracketed() }
  if @is_at_list() { @plain_list() } else { @adjacent_features(is_one_phrase: is_denied) }
}

fn Parser.plain_list(edit self) -> Definition {
  var parts = List<Definition>()
  loop {
    parts.push(@adjacent_features(is_one_phrase: true))
    if not @eat(:list_or) { return disjunction(parts) }
  }
}

fn Parser.bracketed(edit self) -> Definition {
  max_depth max_levels  // This many brackets may be open at once.

  inner = @definition()
  if not @eat(:close) { fail Problem.unmatched_bracket }
  inner
}

// What follows a "not" or the like. "Neither hot nor sweet" is all one term.
fn Parser.denial(edit self, denial: Denial) -> Definition {
  var parts: List<Definition> = [:negated(@term(is_denied: true))]
  while denial is :neither and starts_nor(@tokens, @at) {
    @at += 2
    parts.push(:negated(@term(is_denied: true)))
  }

  conjunction(parts)
}

fn Parser.alternatives(
  edit self,
  take first: Definition,
  is_denied: Bool,
  is_without: Bool = false,
) -> Definition {
  var parts: List<Definition> = [first]
  while not (is_without and has_own_sign(@tokens, @at + 1)) and @eat(:joint(:tight_or)) {
    parts.push(@term(is_denied))
  }

  disjunction(parts)
}

// Whether the alternative that starts here says for itself if it's wanted, and so isn't denied by
// an earlier "without".
fn has_own_sign(line: [Token], at: Int) -> Bool {
  line.get(at)?.kind is some(:negation(_) | :with | :without)
}

// What follows "either". Its first side runs as far as its "or".
fn Parser.either(edit self, is_denied: Bool) -> Definition {
  start = @at
  first = @term(is_denied)

  // In "either with meat or with cheese", the first term has the "or" already.
  if first is :any_of(_) or @peek() == :joint(:tight_or) {
    var before_or: List<Definition> = [first]
    while @tokens.get(@at) is some(Token { words: [","], .. }) and @eat(:joint(:tight_or)) {
      before_or.push(@term(is_denied))
    }

    @kept_from.add(if @peek() is some(:joint(:tight_or | :loose_or)) { @at } else { start })
    return @alternatives(disjunction(before_or), is_denied)
  }

  var conditions: List<Definition> = [first]
  loop {
    for joint in [Joint.tight_or, :loose_or] {
      if @eat(:joint(joint)) {
        @kept_from.add(@at - 1)
        return disjunction([conjunction(conditions), @series(joint)])
      }
    }

    goes_on = @is_at_term() or @eat(:joint(:tight_and)) or @eat(:joint(:loose_and))
    if not goes_on { fail Problem.lone_either }
    conditions.push(@term(is_denied: false))
  }
}

// Features side by side make one term, as in "two slices of bread". A denial or a plain list takes
// only the first phrase of them, which leaves the rest to be one more condition.
fn Parser.adjacent_features(edit self, is_one_phrase: Bool) -> Definition {
  var parts = List<Definition>()
  while @peek() is some(:feature(feature, is_present)) {
    is_apart = @is_at_list() or (is_one_phrase and not phrasing.continues_phrase(@tokens[@at]))
    if is_apart and not parts.is_empty() { break }
    parts.push_unique(if is_present { :has(feature) } else { :negated(:has(feature)) })
    @at += 1
  }

  if parts.is_empty() { fail Problem.missing_feature }
  conjunction(parts)
}

fn joined(joint: Joint, parts: [Definition]) -> Definition {
  match joint {
    :loose_and | :tight_and => conjunction(parts)
    :loose_or | :tight_or => disjunction(parts)
  }
}
