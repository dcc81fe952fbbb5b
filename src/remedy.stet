// Chooses what to try on a stuck server, from the gentlest remedy to the roughest.
must not panic

import ./memory { Tried }
import ./signals { Stage }
import ./watch { Symptom }

pub type Remedy =
  | ask
  | reset
  | third_reset  // takes the place of the plain reset, and selects the other image too
  | cut
  | other_image
  | wait

// An image may hang soon after each recovery, and so never get past the reset. It gets this many
// plain resets for a lost heartbeat, unless it stays up for `lasting_health`.
const max_heartbeat_resets = 2
pub const lasting_health = 30 * 60

// What the limit on power cycles allows just now.
pub data Room { to_cut: Bool, to_start: Bool }

pub fn choose(
  stage: Stage,
  symptom: Symptom,
  tried: Tried,
  heartbeat_resets: u8,
  room: Room,
) -> Remedy {
  // The server is never taken down unless it can be started again.
  claim if result is :ask | :cut { room.to_start }
  claim if result is :cut { room.to_cut and tried.reset }

  // Only the limit makes the board give up.
  claim if result is :wait { not (room.to_cut and room.to_start) }

  can_cycle = room.to_cut and room.to_start

  // Only a running system listens to the power button.
  if stage is :running and not tried.asking and room.to_start { return :ask }
  if not tried.reset {
    is_third = stage is :running and heartbeat_resets >= max_heartbeat_resets
    return if is_third { :third_reset } else { :reset }
  }

  if can_cycle and not tried.cut { return :cut }

  // The firmware runs before either image is read. A loop is noticed there, but may start anywhere.
  may_be_image = stage is not :firmware or symptom is :looping

  // After the first change of image, each further one follows a cut, so the limit slows them too.
  if may_be_image and (tried.cut or not tried.other_image) { return :other_image }
  if can_cycle { :cut } else { :wait }
}

pub fn with_attempt(tried: Tried, remedy: Remedy) -> Tried {
  match remedy {
    :ask => Tried { ..tried, asking: true }
    // The third reset leaves the later remedies to follow as after a plain one.
    :reset | :third_reset => Tried { ..tried, reset: true }
    :cut => Tried { ..tried, cut: true }
    :other_image => Tried { ..tried, other_image: true, cut: false }
    :wait => tried
  }
}

// The count of plain resets for a lost heartbeat, once this remedy has been tried in this stage.
pub fn heartbeat_resets_after(count: u8, remedy: Remedy, stage: Stage) -> u8 {
  match remedy {
    :reset => if stage is :running { count.saturating_add(1) } else { count }
    :third_reset | :other_image => 0
    :ask | :cut | :wait => count
  }
}
