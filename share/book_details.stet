// What the page and the server both know about a book.

pub type Title = Text
  where not it.is_blank() and it.char_count() <= 80, "Enter a title of up to 80 characters."

// The color of a book's cloth, which is how people tell their books apart in a stack.
pub type Cloth = oxblood | rust | ochre | moss | teal | indigo | plum | slate

pub table TimeUnit | length: Duration | singular: Str {
  minutes          | 1m               | "minute"
  hours            | 1h               | "hour"
  days             | 24h              | "day"
}

pub type Amount = Int where 1 <= it <= 999, "Enter a whole number from 1 to 999."

// The part of the binding that a pressing is for.
pub table Stage | label: Str {
  nipping       | "Nipping"
  lining        | "Lining"
  covering      | "Covering"
  casing_in     | "Casing in"
  flattening    | "Flattening"
  other         | "Other"
}

// What a pressing is for, and how long it should last.
pub data Plan { stage: Stage, amount: Amount, unit: TimeUnit }

pub fn Plan.time_needed(self) -> Duration { @unit.length * @amount }

// `amount`, `unit` and `stage` are the plan of the book's latest pressing. A book that was saved
// before there were stages has the default.
pub data BookDetails {
  title: Title,
  cloth: Cloth,
  amount: Amount,
  unit: TimeUnit,
  stage: Stage = :other,
}

pub fn BookDetails.plan(self) -> Plan { Plan { stage: @stage, amount: @amount, unit: @unit } }

pub fn BookDetails.with_plan(self, plan: Plan) -> BookDetails {
  BookDetails { ..self, stage: plan.stage, amount: plan.amount, unit: plan.unit }
}

// How a book's boards came out.
pub table Finding | label: Str {
  flat            | "Flat"
  damp            | "Still damp"
  warped          | "Warped"
}

// Why an edit or a report that was begun on an earlier pressing is refused.
pub const overtaken =
  "A new pressing has started since you began this. Cancel, and look at the book again."
