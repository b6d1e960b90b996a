// Small numbers that stand for names, and can be turned back into them.

pub spec fn are_distinct<T: Exact>(items: [T]) -> Bool {
  every later in 0..items.size {
    every earlier in 0..later { items[earlier] != items[later] }
  }
}

pub type Numbering { numbers: Map<Text, Size> = Map() }
  claim every at, entry in @numbers.entry_list() { entry.value == at }

pub fn Numbering.new() -> Numbering { Numbering {} }

pub spec fn Numbering.listed(self) -> [Text] { @numbers.entry_list().map(entry => entry.key) }

// Gives each name the next number when it's first seen.
pub fn Numbering.add(edit self, name: Str) -> Size {
  claim result < @listed().size and @listed()[result] == name
  claim if (old self).listed().has(name) {
    @listed() == (old self).listed()
  } else {
    @listed() == (old self).listed() + [name]
  }

  @numbers.get_or_insert(name, @numbers.size)
}

pub fn Numbering.get(self, name: Str) -> Size? {
  claim if result is some(number) { number < @listed().size and @listed()[number] == name }

  @numbers.get(name)
}

// Returns each number's name.
pub fn Numbering.names(self) -> List<Text> {
  claim result == @listed() and are_distinct(result)

  @numbers.keys()
}
