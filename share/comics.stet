// The values that people type in. A form shows the message that follows each `where`.
import json { Json }

pub type Title = Text
  where not it.is_blank() and it.char_count() <= 80, "Enter a title of up to 80 characters."

pub type Publisher = Text where it.char_count() <= 60, "Keep the publisher to 60 characters."
pub type Blurb = Text where it.char_count() <= 300, "Keep the description to 300 characters."

// The shop has no scans, so the page draws each series' cover from a color and an emblem.
pub type Ink = red | orange | yellow | green | teal | blue | violet | pink | black

pub type Emblem =
  | bolt
  | rocket
  | skull
  | ghost
  | swords
  | cat
  | ship
  | flame
  | heart
  | eye
  | leaf
  | robot

pub data Series {
  title: Title,
  publisher: Publisher = "",
  blurb: Blurb = "",
  ink: Ink = :red,
  emblem: Emblem = :bolt,
}

// A series is saved just as it's shown, so don't give it a field that readers shouldn't see.
pub Series is Json

pub fn Series.comic_name(self, issue: Int) -> Text { "{@title} #{issue}" }

pub type IssueNumber = Int where 0 <= it <= 9_999, "Enter an issue number from 0 to 9,999."

pub const highest_issue: IssueNumber = 9_999

expect IssueNumber.of(highest_issue + 1) is none

// The issues that a reader has ordered. With no last issue, the order goes on until it's dropped.
pub data Span { first: IssueNumber, last: IssueNumber? = none }
  where first <= (last else first), "The last issue can't come before the first."

pub Span is Json

pub fn Span.covers(self, issue: Int) -> Bool { @first <= issue <= (@last else issue) }

pub type Quantity = Int where 1 <= it <= 999, "Enter from 1 to 999 copies."

// Where copies came from makes no difference to who gets them.
pub table Source | label: Str {
  shipment       | "Shipment"
  reprint        | "Reprint"
  shelf          | "From the shelf"
}

// A reader is told this before they can lose a copy.
pub const passing_on_warning = "Once a copy is released, your run shows that issue as passed on. It won't count as missing, and you'll never be given it again, even if you follow the series anew."
