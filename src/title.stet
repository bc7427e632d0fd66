// The title of a game from a file.

pub fn is_control(char: Char) -> Bool { char is '\u{0}'..='\u{1f}' | '\u{7f}'..='\u{9f}' }

// This is the only text from a file that's ever printed, so it mustn't be able to steer a terminal.
pub type Title = Text where not it.chars.any(is_control)
