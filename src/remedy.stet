// Chooses what to try on a stuck server, from the gentlest remedy to the roughest.
must not panic

import ./memory { Tried }
import ./signals { Stage }
import ./watch { Symptom }

pub type Remedy = ask | reset | cut | other_image | wait

// What the limit on power cycles allows just now.
pub data Room { to_cut: Bool, to_start: Bool }

pub fn choose(stage: Stage, symptom: Symptom, tried: Tried, room: Room) -> Remedy {
  // The server is never taken down unless it can be started again.
  claim if result is :ask | :cut { room.to_start }
  claim if result is :cut { room.to_cut and tried.reset }

  // Only the limit makes the board give up.
  claim if result is :wait { not (room.to_cut and room.to_start) }

  can_cycle = room.to_cut and room.to_start

  // Only a running system listens to the power button.
  if stage is :running and not tried.asking and room.to_start { return :ask }
  if not tried.reset { return :reset }
  if can_cycle and not tried.cut { return :cut }

  // The firmware runs before either image is read. A loop is noticed there, but may start anywhere.
  may_be_image = stage is not :firmware or symptom is :looping

  // After the first change of image, each further one follows a cut, so the limit slows them too.
  if may_be_image and (tried.cut or not tried.other_image) { return :other_image }
  if can_cycle { :cut } else { :wait }
}

pub fn with_attempt(tried: Tried, remedy: Remedy) -> Tried {
  match remedy {
    :ask => Tried { ..tried, asking: true }
    :reset => Tried { ..tried, reset: true }
    :cut => Tried { ..tried, cut: true }
    :other_image => Tried { ..tried, other_image: true, cut: false }
    :wait => tried
  }
}
