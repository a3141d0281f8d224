import ./samples { words_of }

fn break_in(pair: Str) -> Break {
  words = words_of(pair)
  between(words[0], words[1])
}

expect break_in(each("here\n-No", "here?\n–")) == :new_speaker
expect break_in(each("gone. She", "gone?” She", "? Non")) == :sentence
expect break_in(each("gone, and", "(gone;) and")) == :clause
expect break_in("gone\nand") == :translators_line
expect break_in(each("gone and", "gone -")) == :plain
expect break_in("the boat") == :after_short_word
expect break_in(each("Dr. Aalto", "J. Aalto", "quoi ?", "« Non", "non »", "- No")) == :inseparable
