import ./bead { step_seconds }

pub fn blow(edit cloth: Cloth, edit air: Air, steps: Int) {
  for _ in 0..steps {
    air.step(step_seconds, air.strength)
    cloth.step(air)
  }
}

fn highest_crest(strength: F32) -> F32 {
  var cloth = Cloth(), air = Air(strength)
  blow(edit cloth, edit air, 60)
  cloth.beads.map(bead => bead.at.z).max() else 0
}

test "a gale lifts the silk higher than a calm does" {
  expect 0.3 < highest_crest(0) < 1.5
  expect 2.5 < highest_crest(1) < 7
}

test "the pins and the hems keep the sheet spread out" {
  var cloth = Cloth(), air = Air(1)
  blow(edit cloth, edit air, 120)
  expect cloth.pins.all(pin => cloth.beads[pin.link].at == pin.at)
  for link, bead in cloth.beads { expect (bead.at - space.home_of(link)).xy().length() < 4 }
}
