// breaks.tests tries many more marks, by the breaks that they give.
import ./samples { words_of }

fn first_bond(words: [Word]) -> Bond? { bond_between(visible_part(words[0]), words[0], words[1]) }

fn bond_in(text: Str) -> Bond? { first_bond(words_of(text)) }

expect bond_in(each("non » Puis", "quoi ?\nNon", "to –\nNobody")) == :firm
expect bond_in(each("quoi ? Non", "« Non", "- No")) == :loose
expect bond_in(each("gone and", "gone - and", "gone « Non", "here?\n–")) is none

test "a mark that starts a caption is at most loosely bound to one that it's joined to" {
  expect first_bond(words_of("gone") + words_of(each("»", "?"))) == :loose
  expect first_bond(words_of("gone") + words_of(each("›", "♪"))) is none
}
