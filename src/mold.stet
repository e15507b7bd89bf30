// How the mold shares its body among its tubes. All that it's told is how much food flows along
// each link, so nothing else can thicken or thin a tube.
import ./grid { Link }
import ./hollow { BodyUnits }
import ./tube { Thickness, Tube }

// Food per turn. A flake's only tube carries `flake_flow`.
pub type Flow = u32
pub const flake_flow = 1000

// A flow for each link, by its number.
pub type Flows = [Flow; grid.link_count]

// A tube earns one unit of thickness for this much flow, if the mold has enough body.
const flow_per_unit = 32

pub type Mold {
  pub readonly body: BodyUnits,
  pub readonly tubes: [Tube; grid.link_count],
  pub readonly spare: BodyUnits,
}
  // Every unit is in a tube or is spare.
  claim @tubes.sum(each => Int(each.thickness)) + @spare == @body

pub fn Mold.new(body: BodyUnits) -> Mold {
  claim result.body == body and every each in result.tubes { each.thickness == 0 }

  Mold { body, tubes: [Tube.new(); grid.link_count], spare: body }
}

pub fn Mold.tube(self, link: Link) -> Tube { @tubes[link.index()] }

// The flow that competes for the body. A trickle earns no tube, so it holds nothing back from the
// tubes that are earned.
fn total_of(flows: Flows) -> Size {
  claim result <= flows.sum()

  flows.sum(flow => if flow >= flow_per_unit { Int(flow) } else { 0 })
}

// The thickness that a tube is due. When the body can't give each tube what its flow has earned,
// it's divided in proportion to the flows.
pub fn share(flow: Flow, total_flow: Size, body: BodyUnits) -> Thickness {
  claim if flow < 32 { result == 0 }
  claim result * total_flow <= flow * body

  // It's all that the flow has earned, or else all that the body can afford.
  claim result <= flow / 32
  claim result == min(flow / 32, 24) or (result + 1) * total_flow > flow * body

  earned = min(flow / flow_per_unit, tube.max_thickness)
  if total_flow == 0 { return Thickness(earned) }
  Thickness(min(Int(earned), Int(flow) * body / total_flow))
}

// A busier tube is never due less than a quieter one.
pub proof fn busier_is_due_more(quiet: Flow, busy: Flow, total_flow: Size, body: BodyUnits) {
  require quiet <= busy
  claim share(quiet, total_flow, body) <= share(busy, total_flow, body)
}

// When there aren't enough spare units, every growing tube goes short in the same proportion.
fn ration(appetite: Thickness, total_appetite: Size, spare: BodyUnits) -> Size {
  claim result <= appetite and result * total_appetite <= appetite * spare
  claim if total_appetite <= spare { result == appetite }

  if total_appetite <= spare { appetite } else { Int(appetite) * spare / total_appetite }
}

spec fn due(slime: Mold, flows: Flows, at: grid.LinkIndex) -> Int {
  share(flows[at], total_of(flows), slime.body)
}

// What a turn does to the mold when this much food flows along each link. No tube moves away from
// its share or past it, and one that has too much gets thinner. One that has too little gets
// thicker, though it may have to wait until the others have given up what they aren't due.
pub spec fn follows_flows(earlier: Mold, later: Mold, flows: Flows) -> Bool {
  none_has_too_much = every at in 0..grid.link_count {
    earlier.tubes[at].thickness <= due(earlier, flows, at)
  }

  every at in 0..grid.link_count {
    (was, now) = (earlier.tubes[at].thickness, later.tubes[at].thickness)
    goal = due(earlier, flows, at)
    if was > goal {
      goal <= now < was
    } else if was < goal and none_has_too_much {
      was < now <= goal
    } else {
      was <= now <= goal
    }
  }
}

// A tube is thinner than it was, unless it was already gone.
pub spec fn has_withered(earlier: Tube, later: Tube) -> Bool {
  later.thickness <= max(Int(earlier.thickness) - 1, 0)
}

// One turn of growth. Units that a tube gives up can be used by others from the next turn.
pub fn Mold.adjust(edit self, flows: Flows) {
  claim never panics
  claim @body == old @body
  claim follows_flows(old self, self, flows)
  claim every at in 0..grid.link_count { tube.may_follow((old @tubes)[at], @tubes[at]) }

  // A tube that carries nothing withers.
  claim every at in 0..grid.link_count {
    if flows[at] == 0 { has_withered((old @tubes)[at], @tubes[at]) }
  }

  total_flow = total_of(flows)
  shares = flows.map(flow => share(flow, total_flow, @body))
  appetites = List.filled_by(grid.link_count, at => @tubes[at].appetite(shares[at]))
  total_appetite = appetites.sum()
  supply = @spare
  proof shares_fit(flows, shares, total_flow, @body)
  proof appetites_fit(@tubes, shares, appetites)
  for at, appetite in appetites {
    invariant @tubes.sum(each => Int(each.thickness)) + @spare == @body

    // The rations so far have used no more than their part of the supply.
    invariant supply - @spare <= appetites[..at].sum()
    invariant (supply - @spare) * total_appetite <= supply * appetites[..at].sum()

    earlier = @tubes[at]
    later = earlier.next(shares[at], ration(Thickness(appetite), total_appetite, supply))
    @tubes[at] = later
    spec used = supply - @spare + Int(later.thickness) - earlier.thickness
    prove appetites[..at + 1].sum() <= total_appetite
    prove used * total_appetite <= supply * appetites[..at + 1].sum()
    prove used <= supply
    prove @tubes.sum(each => Int(each.thickness)) >= 0
    @spare += Int(earlier.thickness) - later.thickness
  }
}

// The shares are in proportion to the flows, so they never come to more than the body.
proof fn shares_fit(flows: [Flow], shares: [Thickness], total_flow: Size, body: BodyUnits) {
  require flows.size == shares.size
  require every at in 0..flows.size { shares[at] == share(flows[at], total_flow, body) }

  spec counted = flows.sum(flow => if flow >= flow_per_unit { Int(flow) } else { 0 })
  claim shares.sum() * total_flow <= counted * body
  claim 0 <= shares.sum() <= counted

  if flows.size > 0 {
    shares_fit(flows[..flows.size - 1], shares[..flows.size - 1], total_flow, body)
  }
}

// Tubes that are all within their shares want no more than the rest of those shares.
proof fn appetites_fit(tubes: [Tube], shares: [Thickness], appetites: [Int]) {
  require tubes.size == shares.size == appetites.size
  require every at in 0..tubes.size { appetites[at] == tubes[at].appetite(shares[at]) }
  claim if every at in 0..tubes.size { tubes[at].thickness <= shares[at] } {
    appetites.sum() + tubes.sum(each => Int(each.thickness)) <= shares.sum()
  }

  if tubes.size > 0 {
    last = tubes.size - 1
    appetites_fit(tubes[..last], shares[..last], appetites[..last])
  }
}
