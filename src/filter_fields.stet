// The fields that a filter or a sort may name, and what each of them is compared by.
import filters { Value }
import server/db_query
import ./access { TireRow }
import ./tire { DateCode }

pub fn all() -> List<db_query.FieldOf<TireRow>> {
  [
    db_query.column("id", :int),
    db_query.column<TireRow>("size", :text).compared_by(db_query.column("size", :text), size_key),
    db_query.column<TireRow>("brand", :text)
      .compared_by(db_query.column("brand_key", :text), brand_key),
    db_query.column("tread_mm", :decimal),
    db_query.column("load_index", :int),
    db_query.column<TireRow>("date_code", :text)
      .compared_by(db_query.column("date_key", :int), date_key),
    db_query.column("rack", :text),
    db_query.column("for_partners", :bool),
    db_query.column("held", :bool),
  ]
}

// ## Keys
// These put a filter's values in the form of the column that they're compared with.

fn size_key(value: Value) -> Value {
  if value is :text(size) { :text(tire.standard_spelling(size)) } else { value }
}

fn brand_key(value: Value) -> Value {
  if value is :text(brand) { :text(brand.lower_ascii()) } else { value }
}

// A date code has its week first, so as text 5219 would come after 0124.
fn date_key(value: Value) -> Value {
  if date_code_in(value) is some(code) { :int(code.year * 100 + code.week) } else { value }
}

pub fn date_code_in(value: Value) -> DateCode? {
  if value is :text(text) { DateCode.read(text) } else { none }
}
