// Writes the package's answers as short texts, for the tests to compare.

import standing { Fit, Id, Label, Outlook, Settlement }

// Writes + for accepted, - for defeated and ? for undecided.
pub fn signs(labels: [Label]) -> Text {
  labels
    .map(label => match label {
      :accepted => "+"
      :defeated => "-"
      :undecided => "?"
    })
    .join("")
}

pub fn signs_of(ids: [Id], settlement: Settlement) -> Text {
  signs(ids.map(id => settlement.label(id)))
}

pub fn signs_of_each(ids: [Id], settlements: [Settlement]) -> List<Text> {
  settlements.map(settlement => signs_of(ids, settlement))
}

// Writes each label's prospect as its witness, as "no" if it's ruled out, or as "unknown".
pub fn prospects(ids: [Id], outlook: Outlook) -> List<Text> {
  Label.all.map(label => match outlook.of(label) {
    :possible(witness) => signs_of(ids, witness)
    :ruled_out => "no"
    :unknown => "unknown"
  })
}

// Writes a fit as its witness, as its clash, or as "unknown".
pub fn text_of(ids: [Id], fit: Fit) -> Text {
  match fit {
    :fits(witness) => signs_of(ids, witness)
    :clash(clash) => {
      rulings = clash.map(supposition => {
        (ids.find(supposition.id()) else panic("it's another claim"), supposition.label())
      })

      "{rulings}"
    }
    :out_of_steps => "unknown"
  }
}

pub fn takes_further(way: Str, other: Str) -> Bool {
  for at, sign in other.bytes {
    if sign != '?' and way[at] != sign { return false }
  }

  way != other
}
