// When two names, or two words, are the same to the player.
import unicode

// Ignores case, how an accent was typed, and whether an apostrophe is curly. A key's apostrophes
// are straight.
pub fn key(text: Str) -> Text { unicode.name_key(text.replace("’", "'")) }
