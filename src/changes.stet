// What a proposal does to a field's transfers.
import json { Json }
import server/row_ids { Id }
import ./access { Transfers }
import ./timetable { DurationMinutes }
import ./transfers { Schedule, Transfer }

pub data Rescheduling is Json {
  id: Id<Transfers>,
  schedule: Schedule,
  duration_minutes: DurationMinutes,
}

// Each added transfer already has the id that it will keep.
pub data Changes is Json {
  add: List<Transfer> = [],
  reschedule: List<Rescheduling> = [],
  remove: List<Id<Transfers>> = [],
}

// Returns the transfers that the changes would leave. They're in order of id, as they'd be loaded,
// since a forecast lists overwrites and breaks ties by that order.
pub fn Changes.applied_to(self, before: [Transfer]) -> List<Transfer> {
  claim every transfer: Transfer {
    result.has(transfer)
      == (@add.has(transfer)
        or any was in before { not @remove.has(was.id) and transfer == @rescheduled(was) })
  }

  kept = before.filter(transfer => not @remove.has(transfer.id))
  (kept.map(transfer => @rescheduled(transfer)) + @add).sorted_by(transfer => transfer.id)
}

fn Changes.rescheduled(self, transfer: Transfer) -> Transfer {
  claim result.id == transfer.id
  claim result.sender == transfer.sender and result.receiver == transfer.receiver
  claim if @reschedule.any(entry => entry.id == transfer.id) {
    any entry in @reschedule {
      entry.id == result.id
        and entry.schedule == result.schedule
        and entry.duration_minutes == result.duration_minutes
    }
  } else {
    result == transfer
  }

  entry = @reschedule.first_where(entry => entry.id == transfer.id) else return transfer
  Transfer { ..transfer, schedule: entry.schedule, duration_minutes: entry.duration_minutes }
}

// Returns the agencies whose consent the changes need.
pub fn Changes.receivers(self, before: [Transfer]) -> Set<Text> {
  claim every agency: Text {
    result.has(agency)
      == ((any new in @add { new.receiver == agency }) or any was in before {
        was.receiver == agency
          and (@remove.has(was.id) or any entry in @reschedule { entry.id == was.id })
      })
  }

  var agencies = Set<Text>()
  for transfer in @add { agencies.add(transfer.receiver) }
  for transfer in before {
    if @remove.has(transfer.id) or @reschedule.any(entry => entry.id == transfer.id) {
      agencies.add(transfer.receiver)
    }
  }

  agencies
}

// An agency that isn't asked gains no transfer, loses none, and has none changed.
pub proof fn leaves_others_alone(proposed: Changes, before: [Transfer], transfer: Transfer) {
  claim if not proposed.receivers(before).has(transfer.receiver) {
    proposed.applied_to(before).has(transfer) == before.has(transfer)
  }
}
