// What a definition means, and how it's put back into words.
import ./features { Feature }

pub type Definition =
  | has(Feature)
  | negated(Definition)
  | all_of(List<Definition>)
  | any_of(List<Definition>)
  | unless(rule: Definition, exception: Definition)

// What a definition means, for the claims: whether a thing with just these features falls under it.
pub spec fn falls_under(thing: [Feature], definition: Definition) -> Bool {
  match definition {
    :has(wanted) => any feature in thing { feature == wanted }
    :negated(inner) => not falls_under(thing, inner)
    :all_of(parts) => every part in parts { falls_under(thing, part) }
    :any_of(parts) => any part in parts { falls_under(thing, part) }
    :unless(rule, exception) => if falls_under(thing, exception) {
      false
    } else {
      falls_under(thing, rule)
    }
  }
}

pub fn Definition.admits(self, thing: [Feature]) -> Bool {
  claim result == falls_under(thing, self)

  match self {
    :has(feature) => thing.has(feature)
    :negated(inner) => not inner.admits(thing)
    :all_of(parts) => parts.all(part => part.admits(thing))
    :any_of(parts) => parts.any(part => part.admits(thing))
    :unless(rule, exception) => rule.admits(thing) and not exception.admits(thing)
  }
}

// A definition may nest this deeply. The parser has room for the wording of any such definition.
pub const max_levels = 100

pub fn Definition.is_too_deep(self) -> Bool { not @fits_in(max_levels) }

fn Definition.fits_in(self, levels: Size) -> Bool {
  if levels == 0 { return self is :has(_) }

  match self {
    :has(_) => true
    :negated(inner) => inner.fits_in(levels - 1)
    :all_of(parts) | :any_of(parts) => parts.all(part => part.fits_in(levels - 1))
    :unless(rule, exception) => rule.fits_in(levels - 1) and exception.fits_in(levels - 1)
  }
}

// These two join parts, and drop any grouping that makes no difference.
pub fn conjunction(parts: [Definition]) -> Definition {
  claim every thing: List<Feature> {
    falls_under(thing, result) == every part in parts { falls_under(thing, part) }
  }

  claim every feature: Feature {
    occurs_in(feature, result) == any part in parts { occurs_in(feature, part) }
  }

  if parts is [only] { return only }
  :all_of(parts.flat_map(part => if part is :all_of(inner) { inner } else { [part] }))
}

pub fn disjunction(parts: [Definition]) -> Definition {
  claim every thing: List<Feature> {
    falls_under(thing, result) == any part in parts { falls_under(thing, part) }
  }

  claim every feature: Feature {
    occurs_in(feature, result) == any part in parts { occurs_in(feature, part) }
  }

  if parts is [only] { return only }
  :any_of(parts.flat_map(part => if part is :any_of(inner) { inner } else { [part] }))
}

// What a clause that starts with "and", "or" or "unless" adds to the whole of a definition.
pub type Addition = condition | alternative | exception

// Whether `after` is `before` with the clause added to the whole of it.
pub spec fn is_extension(
  after: Definition,
  before: Definition,
  addition: Addition,
  clause: Definition,
) -> Bool {
  every thing: List<Feature> {
    falls_under(thing, after) == match addition {
      :condition => falls_under(thing, before) and falls_under(thing, clause)
      :alternative => falls_under(thing, before) or falls_under(thing, clause)
      :exception => falls_under(thing, before) and not falls_under(thing, clause)
    }
  }
}

// An "unless" is kept at the end where it can be, so that brackets don't pile up.
pub fn Definition.extended(self, addition: Addition, clause: Definition) -> Definition {
  claim is_extension(result, self, addition, clause)

  match (addition, self) {
    (:condition, :unless(rule, exception)) => :unless(conjunction([rule, clause]), exception)
    (:condition, _) => conjunction([self, clause])
    (:alternative, _) => disjunction([self, clause])
    (:exception, :unless(rule, exception)) => :unless(rule, disjunction([exception, clause]))
    (:exception, _) => :unless(self, clause)
  }
}

// Whether the feature is anywhere in the definition, for the claims.
pub spec fn occurs_in(feature: Feature, definition: Definition) -> Bool {
  match definition {
    :has(mentioned) => mentioned == feature
    :negated(inner) => occurs_in(feature, inner)
    :all_of(parts) | :any_of(parts) => any part in parts { occurs_in(feature, part) }
    :unless(rule, exception) => occurs_in(feature, rule) or occurs_in(feature, exception)
  }
}

pub fn Definition.mentions(self, feature: Feature) -> Bool {
  claim result == occurs_in(feature, self)

  match self {
    :has(mentioned) => mentioned == feature
    :negated(inner) => inner.mentions(feature)
    :all_of(parts) | :any_of(parts) => parts.any(part => part.mentions(feature))
    :unless(rule, exception) => rule.mentions(feature) or exception.mentions(feature)
  }
}

// The verdict on the thing if every mention of the feature is passed over. It's none for a part
// that has nothing else to say.
spec fn verdict_without(feature: Feature, thing: [Feature], definition: Definition) -> Bool? {
  match definition {
    :has(mentioned) => if mentioned == feature { none } else { thing.has(mentioned) }
    :negated(inner) => not try verdict_without(feature, thing, inner)
    :all_of(parts) | :any_of(parts) => {
      has_yes = any part in parts { verdict_without(feature, thing, part) == true }
      has_no = any part in parts { verdict_without(feature, thing, part) == false }
      if has_yes and has_no {
        definition is :any_of(_)
      } else if has_yes or has_no {
        has_yes
      } else {
        none
      }
    }
    :unless(rule, exception) => {
      by_rule = verdict_without(feature, thing, rule)
      is_excepted = verdict_without(feature, thing, exception) else return by_rule
      by_rule != false and not is_excepted
    }
  }
}

// What's left once every mention of the feature is taken out, or none if nothing is. It's grouped
// as it would be if it were typed, so it nests no deeper than before.
pub fn Definition.without(self, feature: Feature) -> Definition? {
  claim every thing: List<Feature> {
    verdict_without(feature, thing, self)
      == if result is some(left) { falls_under(thing, left) } else { none }
  }

  // That feature goes, and every other one stays.
  claim every other: Feature {
    (result is some(left) and occurs_in(other, left))
      == (other != feature and occurs_in(other, self))
  }

  match self {
    :has(mentioned) => if mentioned == feature { none } else { self }
    :negated(inner) => :negated(try inner.without(feature))
    :all_of(parts) | :any_of(parts) => {
      left = each_without(parts, feature)
      if left.is_empty() { return none }
      if self is :all_of(_) { conjunction(left) } else { disjunction(left) }
    }
    :unless(rule, exception) => match (rule.without(feature), exception.without(feature)) {
      (some(rule_left), some(exception_left)) => :unless(rule_left, exception_left)
      (some(rule_left), none) => rule_left
      (none, some(exception_left)) => :negated(exception_left)
      (none, none) => none
    }
  }
}

// What's left of each part, apart from those that go altogether.
fn each_without(parts: [Definition], feature: Feature) -> List<Definition> {
  claim every thing: List<Feature> { has_same_verdicts(result, parts, feature, thing) }
  claim has_other_features(result, parts, feature)

  var left = List<Definition>()
  for part in parts {
    if part.without(feature) is some(rest) { left.push(rest) }
  }

  left
}

// Some part of `left` gives a verdict just when one of `parts` gives it without the feature.
spec fn has_same_verdicts(
  left: [Definition],
  parts: [Definition],
  feature: Feature,
  thing: [Feature],
) -> Bool {
  every verdict: Bool {
    (any rest in left { falls_under(thing, rest) == verdict })
      == any part in parts { verdict_without(feature, thing, part) == verdict }
  }
}

// `left` mentions just what `parts` does, apart from the feature.
spec fn has_other_features(left: [Definition], parts: [Definition], feature: Feature) -> Bool {
  every other: Feature {
    (any rest in left { occurs_in(other, rest) })
      == (other != feature and any part in parts { occurs_in(other, part) })
  }
}

// Whether the definition mentions the feature at a place that counts toward this verdict on the
// thing, as does every group around that place.
spec fn supports(
  feature: Feature,
  verdict: Bool,
  thing: [Feature],
  definition: Definition,
) -> Bool {
  falls_under(thing, definition) == verdict and match definition {
    :has(mentioned) => mentioned == feature
    :negated(inner) => supports(feature, not verdict, thing, inner)
    :all_of(parts) | :any_of(parts) => any part in parts { supports(feature, verdict, thing, part) }
    :unless(rule, exception) =>
      supports(feature, verdict, thing, rule) or supports(feature, not verdict, thing, exception)
  }
}

// The features whose presence or absence settles whether the thing is admitted.
pub fn Definition.deciding_features(self, thing: [Feature]) -> List<Feature> {
  claim every feature: Feature {
    result.has(feature) == supports(feature, falls_under(thing, self), thing, self)
  }

  claim every feature in result { result.count_of(feature) == 1 }

  // The reasons are enough: anything that shares them shares the verdict.
  claim every other: List<Feature> {
    if every feature in result { other.has(feature) == thing.has(feature) } {
      falls_under(other, self) == falls_under(thing, self)
    }
  } by {
    support_is_enough(self, thing, other)
  }

  var found = List<Feature>()
  @collect_deciding(thing, edit found)
  found
}

// Follows only the parts that pull the same way as the whole.
fn Definition.collect_deciding(self, thing: [Feature], edit found: List<Feature>) {
  claim every feature: Feature {
    found.has(feature)
      == ((old found).has(feature) or supports(feature, falls_under(thing, self), thing, self))
  }

  claim every feature: Feature {
    found.count_of(feature) <= max((old found).count_of(feature), 1)
  }

  is_admitted = @admits(thing)
  match self {
    :has(feature) => found.push_unique(feature)
    :negated(inner) => inner.collect_deciding(thing, edit found)
    :all_of(parts) | :any_of(parts) => for part in parts {
      if part.admits(thing) == is_admitted { part.collect_deciding(thing, edit found) }
    }
    :unless(rule, exception) => {
      if rule.admits(thing) == is_admitted { rule.collect_deciding(thing, edit found) }
      if exception.admits(thing) != is_admitted { exception.collect_deciding(thing, edit found) }
    }
  }
}

proof fn support_is_enough(definition: Definition, thing: [Feature], other: [Feature]) {
  claim if every feature: Feature {
    not supports(feature, falls_under(thing, definition), thing, definition)
      or other.has(feature) == thing.has(feature)
  } {
    falls_under(other, definition) == falls_under(thing, definition)
  }
}

// The definition as words that follow "it". Every inner group is in brackets, so that the student
// can see how a line was understood.
pub fn Definition.wording(self) -> Text {
  match self {
    :has(feature) => feature.present
    :negated(:has(feature)) => feature.absent
    :negated(inner) => "is not such that (it {inner.wording()})"
    :all_of(parts) => parts.map(part => part.grouped()).join(" and ")
    :any_of(parts) => parts.map(part => part.grouped()).join(" or ")
    :unless(rule, exception) => "{rule.beside_unless()}, unless it {exception.beside_unless()}"
  }
}

fn Definition.grouped(self) -> Text {
  if self is :has(_) | :negated(_) { @wording() } else { "({@wording()})" }
}

fn Definition.beside_unless(self) -> Text {
  if self is :unless(_, _) { @grouped() } else { @wording() }
}
