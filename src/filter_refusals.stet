// The filters that get 400, because the library would take them and then answer wrongly or slowly.
import error
import filters { Comparison, Filter, Operand }
import ./entered
import ./filter_fields { date_code_in }

// Fails at the filter's first mistake. The parser has limited its depth.
pub fn refuse_unsound(filter: Filter) fails error.Error {
  match filter {
    :all_of(parts) | :any_of(parts) | :none_of(parts) => for part in parts { refuse_unsound(part) }
    :compare(left, how, right) => apply_rules(left, how, right)
    :one_of(operand, values) => for value in values { apply_rules(operand, :equal, :value(value)) }
    :is_null(_) => {}
    :exists(_, _) => {}  // A tire has no relations, so the library refuses this.
  }
}

fn apply_rules(left: Operand, how: Comparison, right: Operand) {
  refuse_bad_date_code(left, how, right)
  refuse_impossible_size(left, how, right)
  refuse_brand_against_size(left, how, right)
  refuse_like_without_field(left, how, right)
}

// Anything but a date code would be compared with the key as it is, so that `date_code >= 2324`
// would pass every tire.
fn refuse_bad_date_code(left: Operand, how: Comparison, right: Operand) {
  other = compared_with("date_code", left, right) else return
  is_date_code = other is :value(value) and date_code_in(value) is not none
  if is_date_code and not is_for_text(how) { return }
  fail error.bad_request(
    "Compare date_code by =, <, > or in with a week and a year in quotes, such as \"2324\".",
    code: "bad_date_code",
  )
}

// A size such as 225/45R17 94W would otherwise pass for one that's out of stock.
fn refuse_impossible_size(left: Operand, how: Comparison, right: Operand) {
  // This covers `!=` too, since the parser reads `a != b` as `not a = b`.
  if how is not :equal { return }
  other = compared_with("size", left, right) else return
  :value(:text(text)) = other else return
  if entered.could_be_new_size(text) { return }
  fail error.bad_request(
    "Give a size that ends with its rim, such as 225/45R17. To search by load index, use load_index.",
    code: "bad_size",
  )
}

// These would be compared by their keys, of which one is in upper case and the other in lower.
fn refuse_brand_against_size(left: Operand, how: Comparison, right: Operand) {
  other = compared_with("brand", left, right) else return
  if is_field(other, "size") and not is_for_text(how) {
    fail error.bad_request(
      "Compare a brand with a size by contains, starts_with or like.",
      code: "bad_comparison",
    )
  }
}

// The work is the product of the two lengths, and only a field's length is limited.
fn refuse_like_without_field(left: Operand, how: Comparison, right: Operand) {
  if how is :like and left is :value(_) and right is :value(_) {
    fail error.bad_request("One side of like has to be a field.", code: "bad_comparison")
  }
}

// If one side is this field, returns the other side.
fn compared_with(field: Str, left: Operand, right: Operand) -> read Operand? {
  if is_field(left, field) { right } else if is_field(right, field) { left } else { none }
}

fn is_field(operand: Operand, name: Str) -> Bool { operand is :field(field) and field.text == name }

fn is_for_text(how: Comparison) -> Bool { how is :contains | :starts_with | :like }
