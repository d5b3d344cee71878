// Chooses which shot a machine works on, among those whose turn has come for it.
must not panic

import ./terms { Name, ShotId }

pub data Offer {
  shot: ShotId,
  scene: Name,
  is_reserved: Bool,  // An idle machine has the scene loaded, and may be given the first frame.
  machines_on_scene: Size,  // How many other machines are rendering the scene.
}

// Returns the position of the chosen offer. Ties go to the earliest.
pub fn choose(offers: [Offer], loaded: Name?) -> Size? {
  claim if result is some(at) { at < offers.size }

  // Nobody is made to load a scene while there's work in the one that they have.
  claim if offers.any(offer => offer.scene == loaded) {
    result is some(at) and offers[at].scene == loaded
  }

  // Nor are they made to load one that an idle machine has ready.
  claim if result is some(at) { offers[at].scene == loaded or not offers[at].is_reserved }

  // That's the only reason for leaving a machine without work.
  claim if result is none { offers.all(offer => offer.is_reserved) }

  if offers.find_where(offer => offer.scene == loaded) is some(at) { return at }

  // Leave each scene to the machines that are already on it, as far as possible.
  var best: Size? = none
  for at, offer in offers {
    if offer.is_reserved { continue }
    if best is some(earlier) and offers[earlier].machines_on_scene <= offer.machines_on_scene {
      continue
    }

    best = at
  }

  best
}
