// With log_destination = csvlog, an entry of auto_explain's is one quoted field of a record:
//
//     2027-01-05 09:00:00.031 UTC,"app","shop",41,…,LOG,00000,"duration: 5.000 ms  plan:
//     Query Text: select * from ""Users""
//     Seq Scan on ""Users""  (cost=0.00..90.00 rows=10 width=8)",,,,,,,,,"psql","client backend",,0
import ./log_entry

// A line of a message, as an ordinary log has it.
pub data Line { text: Text, is_last: Bool }

pub fn begins_message(line: Str) -> Bool { log_entry.duration_line(line)?.is_quoted() == true }

// Takes a later line. It's none if a quote shows that the line isn't the message's, as
// the next record's do if the message was cut off.
pub fn unquote(line: Str) -> Line? {
  var text = "\t", rest = line
  loop {
    (before, quoted) = rest.cut('"')
    text.add(before)
    after = quoted else ""
    if after.is_blank() or after.starts_with(",") {
      return Line { text, is_last: after.starts_with(",") }
    }

    rest = try after.strip_prefix("\"")
    text.push('"')
  }
}
