// Phrases that several screens use.
import locale
import ../../share/comics { Span }
import ../../src/account { Reader }
import ../../src/deliveries { LateStart }

pub fn copies(count: Int) -> Text { count.with_noun("copy", "copies") }

pub fn folder(reader: Reader) -> Text { "{reader.name} (no. {reader.folder_number})" }
pub fn folders(readers: [Reader]) -> Text { locale.list(readers.map(folder)) }
pub fn folder_or_shelf(reader: Reader?) -> Text { reader.map(folder) else "the shelf" }

pub fn deadline(at: Moment) -> Text { "Last call: pick up by {locale.date_time(at)}" }

pub fn late_starts(orders: [LateStart]) -> Text {
  subject = if orders.size == 1 { "This order" } else { "These orders" }
  listed = orders.map(it => "{folder(it.reader)}, from #{it.first}").join("; ")
  "{subject} would be left starting past the series' next issue: {listed}. Only a reader can change their order."
}

pub const unsent_mail = "The last call's mail hasn't been sent"

pub fn numbers(first: Int, last: Int) -> Text {
  if first == last { "{first}" } else { "{first}–{last}" }
}

pub fn ordered(span: Span) -> Text {
  match span.last {
    none => "From #{span.first} on"
    some(last) if last == span.first => "Only #{last}"
    some(last) => "From #{span.first} to #{last}"
  }
}

pub fn ordinal(number: Int) -> Text { "{number}{ordinal_ending(number / 10 % 10, number % 10)}" }

table ordinal_ending(tens: Int, units: Int) -> Str {
  1 | _ => "th"
  _ | 1 => "st"
  _ | 2 => "nd"
  _ | 3 => "rd"
  _ | _ => "th"
}

expect [1, 2, 3, 4, 11, 12, 21, 113].map(ordinal).join(" ")
  == "1st 2nd 3rd 4th 11th 12th 21st 113th"
