// What the hub knows about the line from one meter, and the plan that it has drawn up for it.

must not panic

import ./band { carriers, slots }
import ./loading { Margin, is_safe }
import ./plan { Plan, Room }
import ./sounding { SoundingNumber, Survey }
import ./tone_map { ToneMap }

pub type Link {
  pub readonly survey: Survey,
  pub readonly margin: Margin,
  pub readonly room: Room,
  pub readonly sounding_number: SoundingNumber,

  // This is none if the line is too poor for a plan to beat the fallback mode.
  pub readonly plan: Plan?,
}
  claim if @plan is some(plan) { plan.maps.size <= @room and plan.is_worth_using() }

  // Even after merging, no carrier in any slot has more bits than its own measurement allows.
  claim if @plan is some(plan) {
    every slot in 0..slots {
      is_safe(plan.map_for(slot), @survey.qualities[slot], @margin)
    }
  }

pub fn Link.new(
  survey: Survey,
  margin: Margin,
  room: Room,
  sounding_number: SoundingNumber,
) -> Link {
  claim result.survey == survey and result.margin == margin and result.room == room
  claim result.sounding_number == sounding_number

  var wanted = [ToneMap.of([0; carriers]); slots]
  for slot in 0..slots {
    wanted[slot] = loading.map_for(survey.qualities[slot], margin)
  }

  plan = Plan.fit(wanted, room)
  Link {
    survey,
    margin,
    room,
    sounding_number,
    plan: if plan.is_worth_using() { plan } else { none },
  }
}
