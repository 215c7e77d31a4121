// Filters on every field, and what README.md and NOTES.md say that they mean. Nothing here calls
// the server's own code for filters.
import ./tire { Tire }

pub type Field = id | size | brand | tread_mm | load_index | date_code | rack | for_partners | held

// These differ in case and in length, and have characters that are special in SQL or in a filter.
pub const brands: [Str; 6] = ["Nokian", "NOKIAN", "Michelin", "michelin X", "Škoda", `O'K "100%"`]
pub const racks: [Str; 6] = ["A1", "a1", "A10", "A2", "B_2", `B\2`]
pub const load_indexes: [tire.LoadIndex; 6] = [0, 9, 91, 94, 100, 279]

// The values that filters compare with, which are on or close to those that tires have.
fn Field.values(self) -> [Str; 6] {
  match self {
    :id => ["0", "2", "7", "10", "10.5", "12"]
    :size => ["225/45R17", "225/45 r17", "205/55R16", "225/45ZR17", "225", ""]
    :brand => ["nokian", "MICHELIN", "Michelin x", "Škoda", "škoda", `o'k "100%"`]
    :tread_mm => ["-1", "0", "2.95", "3", "4.50", "10"]
    :load_index => ["0", "10", "91", "91.5", "94", "279"]
    :date_code => ["0121", "5320", "5221", "0122", "0100", "5399"]
    :rack => racks
    :for_partners | :held => ["true", "false", "true", "false", "true", "false"]
  }
}

pub type Pick = Int where 0 <= it < 6

pub fn quoted(text: Str) -> Text { "\"{text.replace(`\`, `\\`).replace(`"`, `\"`)}\"" }

fn Field.written(self, value: Str) -> Text {
  if self is :size | :brand | :date_code | :rack { quoted(value) } else { copy value }
}

fn Field.of(self, one: Tire) -> Text {
  match self {
    :id => "{one.id.value}"
    :size => copy one.size.spelling
    :brand => copy one.brand
    :tread_mm => "{one.tread_mm}"
    :load_index => "{one.load_index}"
    :date_code => "{one.date_code}"
    :rack => copy one.rack
    :for_partners => "{one.for_partners}"
    :held => "{one.held}"
  }
}

// Values compare as these do. Each field uses either the number or the text.
fn Field.key(self, value: Str) -> (F64, Text) {
  match self {
    :id | :tread_mm | :load_index => (value.to_float() else panic("that isn't a number"), "")
    :size => (0, value.replace(" ", "").upper_ascii())
    :brand => (0, value.lower_ascii())
    :date_code => (0, value[2..] + value[..2])
    :rack | :for_partners | :held => (0, copy value)
  }
}

pub table Comparison | symbol: Str | if_less: Bool | if_equal: Bool | if_greater: Bool {
  equal              | "="         | false         | true           | false
  unequal            | "!="        | true          | false          | true
  less               | "<"         | true          | false          | false
  at_most            | "<="        | true          | true           | false
  greater            | ">"         | false         | false          | true
  at_least           | ">="        | false         | true           | true
}

fn Comparison.holds(self, left: (F64, Text), right: (F64, Text)) -> Bool {
  if left < right { @if_less } else if left == right { @if_equal } else { @if_greater }
}

pub table TextField | field: Field | patterns: [Str; 6] {
  size              | :size        | ["225", "/45 r", "%r17", "2_5/%", "%", ""]
  brand             | :brand       | ["NOK", "lin", "%n", "_koda", "%", "'k \""]
  rack              | :rack        | ["a1", "1", "A_", "_", `\`, `B\2`]
}

pub type TextTest = contains | starts_with | like

fn is_like(text: [Char], pattern: [Char]) -> Bool {
  first = pattern.first() else return text.is_empty()
  if first == '%' {
    return is_like(text, pattern[1..]) or (not text.is_empty() and is_like(text[1..], pattern))
  }

  not text.is_empty() and (first == '_' or first == text[0]) and is_like(text[1..], pattern[1..])
}

fn TextTest.holds(self, text: Str, pattern: Str) -> Bool {
  match self {
    :contains => text.contains(pattern)
    :starts_with => text.starts_with(pattern)
    :like => is_like(text.char_list(), pattern.char_list())
  }
}

pub type Condition =
  | field_first(Field, Comparison, Pick)
  | value_first(Field, Comparison, Pick)
  | among(Field, Pick, Pick)
  | not_among(Field, Pick, Pick)
  | has_text(TextField, TextTest, Pick)
  | is_marked
  | is_held

pub fn Condition.text(self) -> Text {
  match self {
    :field_first(field, how, i) => "{field.name} {how.symbol} {field.written(field.values()[i])}"
    :value_first(field, how, i) => "{field.written(field.values()[i])} {how.symbol} {field.name}"
    :among(field, i, j) => "{field.name} in {field.listed(i, j)}"
    :not_among(field, i, j) => "{field.name} not in {field.listed(i, j)}"
    :has_text(searched, how, i) => "{searched.name} {how.name} {quoted(searched.patterns[i])}"
    :is_marked => "for_partners"
    :is_held => "held"
  }
}

fn Field.listed(self, i: Pick, j: Pick) -> Text {
  "({@written(@values()[i])}, {@written(@values()[j])})"
}

pub fn Condition.passes(self, one: Tire) -> Bool {
  match self {
    :field_first(field, how, i) => how.holds(field.key(field.of(one)), field.key(field.values()[i]))
    :value_first(field, how, i) => how.holds(field.key(field.values()[i]), field.key(field.of(one)))
    :among(field, i, j) => [i, j].any(k => Condition.field_first(field, :equal, k).passes(one))
    :not_among(field, i, j) => not Condition.among(field, i, j).passes(one)
    :has_text(searched, how, i) => {
      field = searched.field
      (text, pattern) = (field.key(field.of(one)).1, field.key(searched.patterns[i]).1)
      how.holds(text.lower_ascii(), pattern.lower_ascii())
    }
    :is_marked => one.for_partners
    :is_held => one.held
  }
}

// Those of the values above that no new tire could have as its size.
const impossible_sizes: List<Text> = ["225", ""]

pub fn Condition.is_refused(self) -> Bool {
  match self {
    :field_first(field, how, i) | :value_first(field, how, i) =>
      field == :size and (how is :equal | :unequal) and impossible_sizes.has(field.values()[i])
    :among(field, i, j) | :not_among(field, i, j) =>
      [i, j].any(k => Condition.field_first(field, :equal, k).is_refused())
    :has_text(_, _, _) | :is_marked | :is_held => false
  }
}

// Each way of testing the field, with each of its values.
pub fn Field.conditions(self) -> List<Condition> {
  var all = List<Condition>()
  for i in 0..(if @is_bool() { 2 } else { 6 }) {
    for how in Comparison.all {
      all.append([:field_first(self, how, i), :value_first(self, how, i)])
    }

    all.append([:among(self, i, (i + 2) % 6), :not_among(self, i, (i + 2) % 6)])
    if TextField.from_name(@name) is some(searched) {
      for how in TextTest.all { all.push(:has_text(searched, how, i)) }
    }
  }

  all
}

// ## One field against another

pub type FieldPair = ordered(Field, Comparison, Field) | as_text(Field, TextTest, Field)

pub fn field_pairs() -> List<FieldPair> {
  var all = List<FieldPair>()
  for left in Field.all {
    for right in Field.all {
      for how in Comparison.all { all.push(:ordered(left, how, right)) }
      for how in TextTest.all { all.push(:as_text(left, how, right)) }
    }
  }

  all
}

pub fn FieldPair.text(self) -> Text {
  match self {
    :ordered(left, how, right) => "{left.name} {how.symbol} {right.name}"
    :as_text(left, how, right) => "{left.name} {how.name} {right.name}"
  }
}

fn Field.is_number(self) -> Bool { self is :id | :tread_mm | :load_index }
fn Field.is_bool(self) -> Bool { self is :for_partners | :held }
fn Field.is_text(self) -> Bool { self is :size | :brand | :rack }

pub fn FieldPair.is_allowed(self) -> Bool {
  match self {
    :ordered(left, _, right) => (left == right and left != :date_code)
      or (left.is_number() and right.is_number())
      or (left.is_bool() and right.is_bool())
      or (left.is_text() and right.is_text() and (left == :rack or right == :rack))
    :as_text(left, _, right) => left.is_text() and right.is_text()
  }
}

// Texts are compared just as a reply shows them.
fn Field.shown_key(self, one: Tire) -> (F64, Text) {
  if @is_number() { @key(@of(one)) } else { (0, @of(one)) }
}

pub fn FieldPair.passes(self, one: Tire) -> Bool {
  match self {
    :ordered(left, how, right) => how.holds(left.shown_key(one), right.shown_key(one))
    :as_text(left, how, right) => how.holds(left.of(one).lower_ascii(), right.of(one).lower_ascii())
  }
}

// ## Whole filters

pub data Term { condition: Condition, is_negated: Bool }

fn Term.text(self) -> Text {
  if @is_negated { "not {@condition.text()}" } else { @condition.text() }
}

fn Term.passes(self, one: Tire) -> Bool { @condition.passes(one) != @is_negated }

pub type Shape = or_and | and_or | grouped_or | negated_group | any_of

pub data Filter { shape: Shape, terms: [Term; 3] }

pub fn Filter.text(self) -> Text {
  (a, b, c) = (@terms[0].text(), @terms[1].text(), @terms[2].text())
  match @shape {
    :or_and => "{a} or {b} and {c}"
    :and_or => "{a} and {b} or {c}"
    :grouped_or => "({a} or {b}) and {c}"
    :negated_group => "not ({a} and ({b} or {c}))"
    :any_of => "{a} or {b} or {c}"
  }
}

pub fn Filter.passes(self, one: Tire) -> Bool {
  (a, b, c) = (@terms[0].passes(one), @terms[1].passes(one), @terms[2].passes(one))
  match @shape {
    :or_and => a or (b and c)
    :and_or => (a and b) or c
    :grouped_or => (a or b) and c
    :negated_group => not (a and (b or c))
    :any_of => a or b or c
  }
}

pub fn Filter.is_refused(self) -> Bool { @terms.any(term => term.condition.is_refused()) }
