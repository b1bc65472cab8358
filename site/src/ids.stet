// The ids of the elements that get the focus, or are scrolled to, from outside their own files. The
// style sheets in site/layouts name the word's field and the desks too.

pub const board = "board"
pub const desks = "desks"
pub const word_field = "word"
pub const notepad = "notepad"
pub const note_field = "note"
pub const note_list = "notes"

pub fn machine(index: Size) -> HtmlName { "machine-{index}" }
