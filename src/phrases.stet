// The words on a card, in each language that fans may read it in.

pub type Language = en | pt

pub table Phrase | en: Str                     | pt: Str {
  card           | "CARD"                      | "CARTÃO"
  row            | "row"                       | "fileira"
  seat           | "seat"                      | "assento"
  seats          | "seats"                     | "assentos"
  sheet          | "sheet"                     | "folha"
  cue            | "cue"                       | "sinal"
  raise          | "raise"                     | "levante"
  flip           | "flip to"                   | "vire para"
  swap           | "swap to"                   | "troque para"
  lower          | "lower"                     | "abaixe"
  thousands      | ","                         | "."
  idle           | "Nothing to hold up. Sing!" | "Nada para levantar. Cante!"
}

pub fn Language.say(self, phrase: Phrase) -> Text {
  match self {
    :en => phrase.en
    :pt => phrase.pt
  }
}

// As in "1,200 seats" or "1.200 assentos".
pub fn Language.count_seats(self, count: Int) -> Text {
  count.with_noun(@say(:seat), @say(:seats)).replace(",", @say(:thousands))
}
