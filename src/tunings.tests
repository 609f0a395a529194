// Random settings, which favor the ends of their ranges and windows that a short test can reach.
import random { Rng }
import ./parser
import ./tuning { ControllerKind, Tuning }

// What follows the name on a controller's line.
pub fn random_settings(base: ControllerKind, edit rng: Rng) -> Text {
  windows = pick(edit rng, [
    "",
    "",
    "first-window={base.floor}",
    "first-window=60",
    "max-window={base.floor}",
    "max-window=17",
    "first-window=5 max-window=9",
  ])

  cut = pick(edit rng, ["", "cut=0%", "cut=12.5%", "cut=70%", "cut=100%"])
  growth = "growth={pick(edit rng, ["0.01", "0.53", "1", "7.25", "100", "0.01%", "30%", "100%"])}"
  own: Text = match base {
    :loss => growth
    :delay => pick(edit rng, ["", "fewest=1 most=1", "fewest=6 most=9", "most=1000000"])
    :bandwidth => {
      surge = pick(edit rng, ["1%", "25%", "33.33%", "90%"])
      headroom = pick(edit rng, ["1", "1.37", "2", "10"])
      "surge={surge} headroom={headroom} {if cut == "" { "" } else { growth }}"
    }
  }

  "base={base.name} {windows} {cut} {own}"
}

pub fn random_tuning(base: ControllerKind, edit rng: Rng) -> Tuning {
  parser.parse("""
    run duration=1s
    controller c {random_settings(base, edit rng)}
    link l rate=1Mbps delay=0s queue=0B
    flow f controller=c path=l
    """).controllers[ControllerKind.all.size].tuning
}

fn pick(edit rng: Rng, choices: [Text]) -> Text { choices[rng.below(choices.size)] }
