// Checks the options and the panel's file against each other, before anyone is asked.
import settings
import ./contest { Terms }
import ./devices { Devices }
import ./hand_scores
import ./options { Options }
import ./panel_file { BadPanel, PanelFile }
import ./scoring { Scale }

pub data Setup { terms: Terms, devices: Devices }

// Fails with the first mistake, so the order of the checks decides which one is reported.
pub fn check(options: Options) -> Setup {
  // The panel is the file's judges, and each has a device.
  claim if succeeds {
    any settings.read_json<PanelFile>(_) returned listed {
      result.terms.panel == listed.judges.map(seat => Text(seat.name))
    }
  }

  claim if succeeds {
    every name in result.terms.panel { result.devices.sites.has(name) }
  }

  file = panel_file.read()
  panel = file.panel()
  min_scores = options.min_scores else contest.default_quorum(panel.size, options.drop)
  if panel.size < min_scores {
    fail BadPanel {
      reason: "a round needs {min_scores} scores, but the panel has only {panel.size}",
    }
  }

  devices = file.devices()
  scale = Scale { max_score: options.max_score, step: options.step }
  by_hand = hand_scores.parse(options.score.map(argument => argument.text()), panel, scale)

  // The difficulty is left out, so that it can't decide a review or a flag.
  terms = Terms {
    panel,
    time_allowed: options.deadline,
    max_spread: options.max_spread,
    scale,
    drop: options.drop,
    min_scores,
    by_hand,
  }

  Setup { terms, devices }
}
