// The messages that take over the status bar until the reader's next key.
import ./shorten

pub type Notice = opened(Caveats) | no_miss_below | no_miss_above | not_in_block

// What she should know about the coverage files: how many have no run of the source, and the path
// of the runs in use, if it isn't the source's own.
pub data Caveats { unused_files: Size, guessed_path: Text? }

// Returns none if there's nothing to tell her.
pub fn Notice.on_opening(take caveats: Caveats) -> Notice? {
  if caveats.unused_files == 0 and caveats.guessed_path is none { none } else { :opened(caveats) }
}

pub fn Notice.describe(self, columns: Int) -> Text {
  match self {
    :opened(caveats) => caveats.describe(columns)
    :no_miss_below => "No more missed passages below."
    :no_miss_above => "No more missed passages above."
    :not_in_block => "This line isn't in a block."
  }
}

fn Caveats.describe(self, columns: Int) -> Text {
  unused = if @unused_files == 0 {
    ""
  } else {
    "No run of this source in {@unused_files.with_noun("file", "files")}."
  }

  // A path gives up its start before the message loses its end, since that tells files apart.
  path = @guessed_path else return unused
  lead = "{unused} Using the runs of ".trim_start()
  "{lead}{shorten.keep_end(path, max(columns - lead.char_count() - 1, 1))}."
}
