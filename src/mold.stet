// How the mold shares its body among its tubes. All that it's told is how much food flows along
// each link, so nothing else can thicken or thin a tube.
import ./grid { Link }
import ./hollow { Body }
import ./tube { Thickness, Tube }

// Food per turn. A flake's only tube carries `flake_flow`.
pub type Flow = u32
pub const flake_flow = 1000

// A flow for each link, by its number.
pub type Flows = [Flow; grid.link_count]

// A tube earns one unit of thickness for this much flow, if the mold has enough body.
const flow_per_unit = 32

pub type Mold {
  pub readonly body: Body,
  pub readonly tubes: [Tube; grid.link_count],
  pub readonly spare: Body,
}
  // Every unit is in a tube or is spare.
  claim @tubes.sum(each => Int(each.thickness)) + @spare == @body

pub fn Mold.new(body: Body) -> Mold {
  claim result.body == body and every each in result.tubes { each.thickness == 0 }

  Mold { body, tubes: [Tube.new(); grid.link_count], spare: body }
}

pub fn Mold.tube(self, link: Link) -> Tube { @tubes[link.index()] }

// The flow that competes for the body. A trickle earns no tube, so it holds nothing back from the
// tubes that are earned.
fn total_of(flows: Flows) -> Size {
  flows.sum(flow => if flow >= flow_per_unit { Int(flow) } else { 0 })
}

// The thickness that a tube is due. When the body can't give each tube what its flow has earned,
// it's divided in proportion to the flows.
pub fn share(flow: Flow, total_flow: Size, body: Body) -> Thickness {
  claim if flow == 0 { result == 0 }

  earned = min(flow / flow_per_unit, tube.max_thickness)
  if total_flow == 0 { return Thickness(earned) }
  Thickness(min(Int(earned), Int(flow) * body / total_flow))
}

// A busier tube is never due less than a quieter one.
pub proof fn busier_is_due_more(quiet: Flow, busy: Flow, total_flow: Size, body: Body) {
  require quiet <= busy
  claim share(quiet, total_flow, body) <= share(busy, total_flow, body)
}

// When there aren't enough spare units, every growing tube goes short in the same proportion.
fn ration(appetite: Thickness, total_appetite: Size, spare: Body) -> Size {
  claim result <= appetite and result * total_appetite <= appetite * spare

  if total_appetite <= spare { appetite } else { Int(appetite) * spare / total_appetite }
}

// What a turn does to the mold when this much food flows along each link.
pub spec fn follows_flows(earlier: Mold, later: Mold, flows: Flows) -> Bool {
  every at in 0..grid.link_count {
    (was, now) = (earlier.tubes[at].thickness, later.tubes[at].thickness)
    due = share(flows[at], total_of(flows), earlier.body)
    min(was, due) <= now <= max(was, due) and (was <= due or now < was)
  }
}

// A tube is thinner than it was, unless it was already gone.
pub spec fn has_withered(earlier: Tube, later: Tube) -> Bool {
  later.thickness <= max(Int(earlier.thickness) - 1, 0)
}

// One turn of growth. Units that a tube gives up can be used by others from the next turn.
pub fn Mold.adjust(edit self, flows: Flows) {
  claim never panics
  claim @body == old @body
  claim follows_flows(old self, self, flows)
  claim every at in 0..grid.link_count { tube.may_follow((old @tubes)[at], @tubes[at]) }

  // A tube that carries nothing withers.
  claim every at in 0..grid.link_count {
    if flows[at] == 0 { has_withered((old @tubes)[at], @tubes[at]) }
  }

  total_flow = total_of(flows)
  shares = flows.map(flow => share(flow, total_flow, @body))
  appetites = List.filled_by(grid.link_count, at => @tubes[at].appetite(shares[at]))
  total_appetite = appetites.sum()
  supply = @spare
  for at, appetite in appetites {
    invariant @tubes.sum(each => Int(each.thickness)) + @spare == @body

    // The rations so far have used no more than their part of the supply.
    invariant supply - @spare <= appetites[..at].sum()
    invariant (supply - @spare) * total_appetite <= supply * appetites[..at].sum()

    earlier = @tubes[at]
    later = earlier.next(shares[at], ration(Thickness(appetite), total_appetite, supply))
    @tubes[at] = later
    spec used = supply - @spare + Int(later.thickness) - earlier.thickness
    prove appetites[..at + 1].sum() <= total_appetite
    prove used * total_appetite <= supply * appetites[..at + 1].sum()
    prove used <= supply
    prove @tubes.sum(each => Int(each.thickness)) >= 0
    @spare += Int(earlier.thickness) - later.thickness
  }
}
