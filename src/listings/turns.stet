// The order in which rows count.
part of listings

// Within a day the exports come first, by name, and then the log's rows, by line. Turns compare
// field by field, and the defaults come before any real line or name.
pub type Turn { day: Day, log_line: Int = 0, export: Text = "" }

Turn is Ordered

fn Turn.start_of(day: Day) -> Turn { Turn { day } }

// An export's rows all count at once.
fn Turn.of_export(day: Day, file: Text) -> Turn { Turn { day, export: file } }

fn Turn.in_log(row: Row) -> Turn { Turn { day: row.day, log_line: row.line } }
