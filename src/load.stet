// Reads the source file and its runs.
import cli
import io
import ./app { App }
import ./counts { Counts }
import ./listing { Listing }
import ./offsets { Offsets }
import ./range_list

pub data BadFile { message: LogLine }

BadFile is Shown {
  fn text(self) -> LogLine { @message }
}

pub fn open(source: cli.File, coverage: [cli.File]) -> App {
  text = io.read_text(source.path())
  offsets = Offsets.new(text, :character)
  var runs = List<Counts>()
  for file in coverage {
    list = io.read_text(file.path())
    runs.push(range_list.read(list, offsets) catch e { fail BadFile { message: "{file}: {e}" } })
  }

  App.new(source.text(), runs.size, Listing.new(text, Counts.total(runs)))
}
