// The plan of the whole job, in which each delivery is planned as a job of its own.
import ./job { Delivery, DeliveryJob, Job }
import ./plan { Carry, Plan, total_dm }

// The turns in its plan count from the delivery's own first pane.
pub data DeliveryPlan { key number: Int, delivery: Delivery, plan: Plan }

pub type JobPlan { pub readonly job: Job, pub readonly deliveries: List<DeliveryPlan> }
  claim @job.has_unbroken_runs() and @deliveries.size == @job.deliveries.size
  claim every at in 0..@deliveries.size {
    @deliveries[at].number == at + 1 and @deliveries[at].delivery == @job.deliveries[at]
  }
  // So all that a Plan claims is true of each delivery, and no other delivery has any say in it.
  claim every at in 0..@deliveries.size { @deliveries[at].plan.job == @job.only(at) }
  claim every planned in @deliveries { planned.plan == planned_afresh(planned.plan.job) }

// The result is optional so that a claim can name it without first proving that planning returns.
fn planned_afresh(alone: DeliveryJob) -> Plan? { Plan(alone) }

// Planning is slow, so a delivery that's just as it was in `earlier` isn't planned again.
pub fn JobPlan.new(job: Job, earlier: JobPlan? = none) -> JobPlan {
  require job.has_unbroken_runs()
  claim result.job == job

  deliveries = List.filled_by(job.deliveries.size, at => {
    DeliveryPlan {
      number: at + 1,
      delivery: job.deliveries[at],
      plan: plan_of(job.only(at), earlier),
    }
  })

  JobPlan { job, deliveries }
}

fn plan_of(alone: DeliveryJob, earlier: JobPlan?) -> Plan {
  claim result.job == alone and result == planned_afresh(alone)

  if earlier is some(known)
      and known.deliveries.first_where(it => it.plan.job == alone) is some(same) {
    return same.plan
  }

  planned_afresh(alone) else panic("every job has a plan")
}

pub fn JobPlan.carries(self) -> List<Carry> {
  // One delivery after another, they make up the fitting order. So each pane is in exactly one, and
  // none is fitted before a pane of an earlier one.
  claim result == @deliveries.flat_map(it => it.plan.carries)
  claim result.size == @job.panes.size
  claim every turn in 0..result.size { result[turn].pane == @job.panes[turn] }

  var found = List<Carry>()
  for at, planned in @deliveries {
    invariant found == @deliveries[..at].flat_map(it => it.plan.carries)
    invariant found.size == (@job.deliveries.get(at)?.start else @job.panes.size)
    invariant every turn in 0..found.size { found[turn].pane == @job.panes[turn] }

    found.extend(planned.plan.carries)
  }

  found
}

pub fn JobPlan.unplaced_count(self) -> Int { @deliveries.sum(it => it.plan.loading.unplaced.size) }

// The delivery that the pane comes in.
pub fn JobPlan.delivery_of(self, mark: Str) -> read DeliveryPlan? {
  @deliveries.first_where(it => it.plan.job.panes.any(pane => pane.mark == mark))
}

pub fn DeliveryPlan.title(self) -> Text { "Delivery {@number}" }

// The pane's place in the whole job's fitting order, from 1.
pub fn DeliveryPlan.place_of(self, carry: Carry) -> Int { @delivery.start + carry.turn + 1 }

// What the foreman books labor by. The crew and the gear are for the clear carries alone.
pub data Summary {
  panes: Int,
  blocked: Int,
  unplaced: Int,
  loaded_grams: Int,
  distance_dm: Int,
  largest_crew: Int?,
  needs_gear: Bool,
}

pub fn DeliveryPlan.summary(self) -> Summary {
  carries = @plan.carries
  crews = carries.filter(it => it.outcome is :clear(_)).map(it => it.crew)
  Summary {
    panes: carries.size,
    blocked: carries.count(it => it.is_blocked()),
    unplaced: carries.count(it => it.is_unplaced()),
    loaded_grams: carries.filter(it => not it.is_unplaced()).sum(it => it.pane.grams()),
    distance_dm: total_dm(carries),
    largest_crew: crews
      .filter_map(it => if it is :people(count) { some(count) } else { none })
      .max(),
    needs_gear: crews.has(:lifting_gear),
  }
}

// What a change has done to the carries. The walking compares only those that were clear both
// before and after, so that blocking a route doesn't count as a saving.
pub data Effect {
  now_blocked: List<Text> = [],
  now_unplaced: List<Text> = [],
  now_clear: List<Text> = [],
  extra_dm: Int = 0,
}

pub fn JobPlan.effect_since(self, before: JobPlan) -> Effect {
  earlier = before.carries()
  var effect = Effect {}
  for carry in @carries() {
    was = earlier.first_where(it => it.pane.mark == carry.pane.mark) else continue
    match (was.distance_dm(), carry.distance_dm()) {
      (some(old_dm), some(new_dm)) => effect.extra_dm += new_dm - old_dm
      (some(_), none) if carry.is_blocked() => effect.now_blocked.push(carry.pane.mark)
      (_, none) if carry.is_unplaced() and not was.is_unplaced() =>
        effect.now_unplaced.push(carry.pane.mark)
      (none, some(_)) if was.is_blocked() => effect.now_clear.push(carry.pane.mark)
      else => {}
    }
  }

  effect
}
