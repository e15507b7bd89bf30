// One tube of the mold, and when it counts as a bridge.
//
// A tube becomes a bridge at one thickness, and gives way at a lower one. Between the two it shows
// as fading. A bridge thins by only one unit a turn, so that warning can't be skipped.

pub const max_thickness = 24
const sound_thickness = 18
const frail_thickness = 14
pub const warning_turns = sound_thickness - frail_thickness

// The most that a tube gains in a turn, or loses if it isn't a bridge.
const pace = 4

pub type Thickness = u8 where it <= max_thickness

pub type Tube { pub readonly thickness: Thickness = 0, pub readonly is_bridge: Bool = false }
  // Only a thick tube is a bridge, and the thickest always are.
  claim if @is_bridge { @thickness >= 14 } else { @thickness < 18 }

pub fn Tube.new() -> Tube { Tube {} }

pub fn Tube.is_fading(self) -> Bool { @is_bridge and @thickness < sound_thickness }

// The turns within which she has to be off this tube, if it gets no more food. It gives way as the
// last of them ends.
pub fn Tube.turns_left(self) -> Int {
  claim (result > 0) == @is_bridge
  claim (1 <= result <= 4) == @is_fading()

  if @is_bridge { Int(@thickness) - frail_thickness + 1 } else { 0 }
}

// The units that this tube would gain in a turn, if the mold had them to spare.
pub fn Tube.appetite(self, share: Thickness) -> Int { (Int(share) - @thickness).clamp(0, pace) }

// The tube a turn later. It moves toward its share of the mold's body, and gains at most `ration`.
pub fn Tube.next(self, share: Thickness, ration: Size) -> Tube {
  claim min(@thickness, share) <= result.thickness <= max(@thickness, share)
  claim Int(result.thickness) - @thickness <= ration
  claim if share < @thickness { result.thickness < @thickness }
  claim if share > @thickness and ration > 0 { result.thickness > @thickness }
  claim may_follow(self, result)

  loss = (Int(@thickness) - share).clamp(0, if @is_bridge { 1 } else { pace })
  thickness = Thickness(@thickness + min(@appetite(share), ration) - loss)
  Tube {
    thickness,
    is_bridge: thickness >= if @is_bridge { frail_thickness } else { sound_thickness },
  }
}

// What one turn may do to a tube: its countdown drops by one at most, and a new bridge is sound.
pub spec fn may_follow(earlier: Tube, later: Tube) -> Bool {
  later.turns_left() >= earlier.turns_left() - 1 and (earlier.is_bridge or not later.is_fading())
}

// A countdown never promises too much. A bridge that shows 3 is still there after two more turns,
// so she can step off it on the third.
pub proof fn lasts_out_its_countdown(life: [Tube]) {
  require life.size > 0
  require every turn in 1..life.size { may_follow(life[turn - 1], life[turn]) }
  claim every turn in 0..min(life[0].turns_left(), life.size) { life[turn].is_bridge }
}

// What may be drawn next, even after a run: no number of a countdown is skipped, and a bridge is
// gone only after it has shown 1.
pub spec fn may_be_shown_next(shown: Tube, next: Tube) -> Bool {
  if next.is_fading() and next.turns_left() < 4 {
    shown.is_fading() and shown.turns_left() <= next.turns_left() + 1
  } else {
    next.is_bridge or shown.turns_left() <= 1
  }
}

// The four screens before a bridge is gone all show it as fading, whether one turn or a run comes
// between each and the next. So do the last four turns. She arrives when the mold has already
// grown, so the tube may start as a bridge, but not as a fading one.
pub proof fn shows_four_screens_of_warning(screens: [Tube], end: Int) {
  require 0 < end < screens.size and not screens[0].is_fading()
  require every at in 1..screens.size {
    may_follow(screens[at - 1], screens[at]) or may_be_shown_next(screens[at - 1], screens[at])
  }

  require screens[end - 1].is_bridge and not screens[end].is_bridge
  claim end > 4 and every at in end - 4..end { screens[at].is_fading() }
}
