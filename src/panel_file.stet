// The JSON file that has each judge's name and URL.
import cli
import json { Json }
import settings
import system
import web
import ./contest { Panel }
import ./devices { Devices }
import ./options { Name, Options }

pub data PanelFile is Json { judges: List<Seat> }
pub data Seat is Json { name: Name, url: system.Setting }

pub data BadPanel { reason: LogLine }

BadPanel is Shown {
  fn text(self) -> LogLine { @reason }
}

// Reads the file that the command line names.
pub fn read() -> PanelFile {
  // The program may only connect to URLs that were read inside `settings.load`. That closure can't
  // capture a path, so it gets one by reading the command line again.
  settings.load(() => settings.read_json<PanelFile>(cli.given<Options>().panel.path())) catch e {
    fail BadPanel { reason: "{e}" }
  }
}

pub fn PanelFile.panel(self) -> Panel {
  names: List<Text> = @judges.map(seat => Text(seat.name))
  if contest.find_namesakes(names) is some((earlier, later)) {
    // A log would escape their quotes.
    both = system.unquoted_line("\"{earlier}\" and \"{later}\"")
    fail BadPanel { reason: "two judges have the same name: {both}" }
  }

  names
}

pub fn PanelFile.devices(self) -> Devices {
  var sites = Map<Text, web.Site>()
  for seat in @judges {
    url = settings.parse_url(seat.url)
      else fail BadPanel { reason: "the url of {seat.name} isn't an http or https address" }
    sites[seat.name] = web.site(url) catch e {
      fail BadPanel { reason: "the url of {seat.name} can't be used: {e}" }
    }
  }

  Devices { sites }
}
