// What a file says about a plan before its first step. It's kept apart from the plan, so it can't
// change any figure.

pub data Origin {
  sql: Text? = none,
  parameters: Excerpt? = none,
  logged_at: Text? = none,  // As in "2027-01-05 09:00:00", so an earlier time sorts first.
}

// Longer SQL counts as none.
pub const max_sql_bytes = 1_000_000

// Lines that may never end, so they're only kept until they pass that limit.
pub type Excerpt { pub readonly text: Text, pub readonly is_cut: Bool = false }

pub fn Excerpt.new(first_line: Str) -> Excerpt { Excerpt { text: first_line } }

pub fn Excerpt.add_line(edit self, line: Str) {
  if @text.size <= max_sql_bytes {
    @text.push('\n')
    @text.add(line)
  } else if not line.is_blank() {
    @is_cut = true
  }
}

pub fn Excerpt.as_sql(self) -> Text? {
  sql = @text.trim_end()
  if @is_cut or sql.is_empty() or sql.size > max_sql_bytes { none } else { sql }
}
