// The office dictionary, in which the player can look up a word with gaps in it.
import ./rules/dictionary { Word, all_words, longest_word }
import ./sheet { Sheet }

const most_shown = 120

pub view Lookup(first_pattern: Str = "", on.close) {
  var pattern: Text = first_pattern
  live found = matching(@pattern.trim().lower_ascii())

  <Sheet title="The office dictionary" on.close={on.close()}>
    <label>
      "Look up a word, with ? for any letter"
      <input
        value={edit @pattern}
        placeholder="?RAIN"
        autofocus
        autocomplete="off"
        autocapitalize="characters"
        spellcheck="false"
      />
    </label>
    <p role="status">{summary(@pattern, @found.size)}</p>
    <ul>
      for word in @found[..min(@found.size, most_shown)] {
        <li class="word">{word.upper_ascii()}</li>
      }
    </ul>
  </Sheet>
}

// A hint shows its gaps as underscores with spaces between, so those are understood too.
fn matching(pattern: Str) -> List<Word> {
  marks = pattern.replace(" ", "")
  all_words()
    .filter(
      word => word.size == marks.size
        and every i in 0..word.size { marks[i] is '?' | '_' or marks[i] == word[i] }
    )
    .sorted()
}

fn summary(pattern: Str, count: Int) -> Text {
  if pattern.is_blank() {
    return "It has {all_words().size.with_commas()} words, of up to {longest_word} letters. Looking is free."
  }

  match count {
    0 => "No word fits."
    1 => "One word fits."
    _ if count <= most_shown => "{count} words fit."
    else => "{count.with_commas()} words fit, and these are the first {most_shown}."
  }
}
