// Things that appear for a moment and fade. None of them affects the network.
import shading { Vec2 }

pub table Kind | seconds: F32 {
  silt         | 3.5
  snap         | 2.2
  splice       | 1.6
}

pub data Effect { kind: Kind, at: Vec2, age: F32 = 0 }

// Goes from 0 to 1 over the effect's life.
pub fn Effect.spent(self) -> F32 { @age / @kind.seconds }

pub fn step(edit all: List<Effect>, seconds: F32) {
  for edit effect in all { effect.age += seconds }
  all.retain(effect => effect.spent() < 1)
}

// The cloud that an anchor raises, in puffs along its stroke.
pub fn stir_silt(edit all: List<Effect>, from: Vec2, to: Vec2) {
  count = ((to - from).length() * 2).to_int_clamped(1, 200)
  for k in 1..=count {
    at = from.mix(to, F32(k) / F32(count))
    last = all.last_where(effect => effect.kind == :silt)
    if last is some(puff) and (puff.at - at).length() < 0.35 { continue }
    all.push(Effect { kind: :silt, at })
  }
}
