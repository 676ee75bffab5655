// How a listener is known: to the page by an id, and to people by a name.
import unicode

// This outlasts a change of name. A new one is random, so that a tab whose listener has been
// removed can't mistake a later one for them, even if the browser's storage was cleared between.
pub type ListenerId = distinct Text

// Every tab has to know the first listener by the same id, before anything has been saved.
pub const first_listener = ListenerId("me")

pub const longest_name = 24

// A letter with its accents is one character, and so is an emoji.
pub type Name = Text where 1 <= unicode.grapheme_count(it) <= longest_name
