// What a join's name says about it.

pub type Method = nested_loop | merge | hash

// `keeps_outer` is whether it returns the outer rows that have no match, and `keeps_inner`
// likewise.
pub table Kind | keeps_outer: Bool | keeps_inner: Bool {
  inner        | false             | false
  left         | true              | false
  right        | false             | true
  full         | true              | true
  semi         | false             | false
  right_semi   | false             | false
  anti         | true              | false
  right_anti   | false             | true
}

pub data Join { method: Method, kind: Kind }

// It's none for an operation that isn't a join.
pub fn parse(operation: Str) -> Join? {
  if operation.starts_with("Nested Loop") {
    return Join { method: :nested_loop, kind: kind_of(operation) }
  }

  if not operation.contains("Join") { return none }

  Join {
    method: if operation.starts_with("Merge") { :merge } else { :hash },
    kind: kind_of(operation),
  }
}

fn kind_of(operation: Str) -> Kind {
  is_right = operation.contains("Right")
  if operation.contains("Semi") {
    return if is_right { :right_semi } else { :semi }
  }

  if operation.contains("Anti") {
    return if is_right { :right_anti } else { :anti }
  }

  if operation.contains("Full") { return :full }
  if operation.contains("Left") { return :left }
  if is_right { :right } else { :inner }
}

test "every join that PostgreSQL names is known by its method and its kind" {
  (start, method): (Str, Method) = each(
    ("Nested Loop", :nested_loop),
    ("Merge", :merge),
    ("Hash", :hash),
    ("Parallel Hash", :hash),
  )
  (end, kind): (Str, Kind) = each(
    (if method is :nested_loop { "" } else { " Join" }, :inner),
    (" Left Join", :left),
    (" Right Join", :right),
    (" Full Join", :full),
    (" Semi Join", :semi),
    (" Right Semi Join", :right_semi),
    (" Anti Join", :anti),
    (" Right Anti Join", :right_anti),
  )
  expect parse("{start}{end}") == Join { method, kind }
}

test "other operations aren't joins" {
  expect parse(each("Hash", "HashAggregate", "Merge", "Merge Append", "Gather Merge")) is none
}
