// Reads what became of a row from its line in a listing, for the other tests.
import json

// `word` is the row's own fault, "held", or what it does. Rows are given by their numbers.
pub data Fate { row: Int, word: Text, root: Int?, via: Int?, holds: Int? }

pub fn Fate.of(line: Str) -> Fate {
  item = json.parse(line)
  via = item.at("via").as_int()
  own_word = item.at("cause").at("fault").opt_text() else item.at("outcome").text()
  Fate {
    row: item.at("row").int(),
    word: if via is none { own_word } else { "held" },
    root: item.at("root").as_int(),
    via,
    holds: item.at("holds").as_int(),
  }
}
