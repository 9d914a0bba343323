// What the readers of a recipe's lines share.

// What's wrong with one line. recipe.stet adds the line's number.
pub data Mistake { message: Text }

pub fn mistake(take message: Text) -> Mistake { Mistake { message } }

// The name and the parts of `NAME: part; part`. Each part is a list of words, and there's always a
// first part.
pub data Named { name: Str, parts: List<List<Str>> }

// `noun` says what the line gives, as in "a reaction", and `usage` is the message if it has no
// colon.
pub fn split_named(text: Str, noun: Str, usage: Str) -> Named {
  (label, some(body)) = text.cut(':') else fail mistake(usage)
  [name] = label.words().list() else fail mistake("{noun}'s name is one word, before the colon")
  Named { name, parts: body.split(';').map(part => part.words().list()) }
}

// `positions` gives each species' position by its name.
pub fn find_species(name: Str, positions: Map<Text, Size>) -> Size {
  positions.get(name) else fail mistake("there's no species named '{name}'")
}
