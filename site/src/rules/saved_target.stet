// A target as it's written in a file and in the browser's storage, with its name among its fields.
import json { Json }
import ./calendar { Season }
import ./calibrators { Choice }
import ./exposure { Flux, Sigma }
import ./instrument { Receiver }
import ./position { Position }
import ./target { Darkness, Target }

// The defaults are for a file that leaves a field out.
pub data SavedTarget {
  id: Int = 0,
  name: Text,
  position: Position,
  receiver: Receiver = :l_band,
  flux: Flux = 25.0,
  sigma: Sigma = 5,
  darkness: Darkness = :any_time,
  season: Season? = none,
  group: Text = "",
  calibrator: Choice = :blank,
}

SavedTarget is Json

pub fn SavedTarget.new(name: Str, target: Target) -> SavedTarget {
  // So a field that's added to Target can't be left out of what's saved.
  claim result.name == name and result.target() == target

  Target { id, position, receiver, flux, sigma, darkness, season, group, calibrator } = target
  SavedTarget { id, name, position, receiver, flux, sigma, darkness, season, group, calibrator }
}

pub fn SavedTarget.target(self) -> Target {
  SavedTarget { id, position, receiver, flux, sigma, darkness, season, group, calibrator, .. } =
    self
  Target { id, position, receiver, flux, sigma, darkness, season, group, calibrator }
}
