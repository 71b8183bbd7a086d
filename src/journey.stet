// The way that one key is planned to go, and what makes that sound.
import ./rota { Duty, is_real_duty, Rota, works_through }

// It can be made at any time from `earliest` to `latest`.
pub data Handover { giver: Text, receiver: Text, earliest: Moment, latest: Moment }

// Where a key really is. `holder` is its recorded holder, and if it's kept, it stays with them.
pub data KeyPlace { label: Text, holder: Text, is_kept: Bool = false }

pub data Journey { key: KeyPlace, handovers: List<Handover> = [] }

// Who has the key once the first `count` handovers have been made.
pub fn Journey.holder_after(self, count: Size) -> Str {
  require count <= @handovers.size

  if count == 0 { @key.holder } else { @handovers[count - 1].receiver }
}

pub fn Journey.last_holder(self) -> Str { @holder_after(@handovers.size) }

// Nobody meets until the door is open, and the last handover comes before it's locked.
pub fn Journey.holder_for(self, duty: Duty) -> Str {
  claim every rota: Rota {
    every now: Moment {
      if can_be_made(self, rota, now) and is_real_duty(rota.shifts, duty) {
        has_key_for(self, result, duty) and every person: Text {
          if has_key_for(self, person, duty) { person == result }
        }
      }
    }
  }

  next = @handovers.find_where(handover => match duty.kind {
    :opening => handover.earliest >= duty.at
    :closing => handover.earliest > duty.at
  })

  @holder_after(next else @handovers.size)
}

// This person has the key at the duty, however early or late each handover is made within its time.
pub spec fn has_key_for(journey: Journey, person: Str, duty: Duty) -> Bool {
  steps = journey.handovers
  any made in 0..=steps.size {
    person == (if made == 0 { journey.key.holder } else { steps[made - 1].receiver })
      and every i in 0..steps.size {
        match duty.kind {
          :opening => if i < made {
            steps[i].latest < duty.at
          } else {
            duty.at <= steps[i].earliest
          }
          :closing => if i < made {
            steps[i].latest <= duty.at
          } else {
            duty.at < steps[i].earliest
          }
        }
      }
  }
}

// The search's answer is used only if it passes this.
pub fn Journey.is_sound(self, rota: Rota, now: Moment) -> Bool {
  claim if result { can_be_made(self, rota, now) }
  claim if result and not @handovers.is_empty() { rota.may_keep_key(@last_holder()) }

  for index, handover in @handovers {
    Handover { giver, receiver, earliest, latest } = handover
    if index > 0 {
      previous = @handovers[index - 1]
      if earliest < previous.earliest or latest < previous.latest { return false }
    }

    if giver != @holder_after(index) or giver == receiver { return false }
    if not (now <= earliest <= latest and rota.trusted.has(receiver)) { return false }
    if not rota.is_at_work(giver, earliest, latest) { return false }
    if not rota.is_at_work(receiver, earliest, latest) { return false }
  }

  @handovers.is_empty() or rota.may_keep_key(@last_holder())
}

// Each handover is still to come, is from whoever has the key to someone who is trusted, and finds
// both of them at work.
pub spec fn can_be_made(journey: Journey, rota: Rota, now: Moment) -> Bool {
  every i in 0..journey.handovers.size {
    step = journey.handovers[i]
    now <= step.earliest <= step.latest
      and step.giver
        == (if i == 0 { journey.key.holder } else { journey.handovers[i - 1].receiver })
      and (i == 0 or journey.handovers[i - 1].earliest <= step.earliest)
      and (i == 0 or journey.handovers[i - 1].latest <= step.latest)
      and rota.trusted.has(step.receiver)
      and works_through(rota, step.giver, step.earliest, step.latest)
      and works_through(rota, step.receiver, step.earliest, step.latest)
  }
}
