// Steps in the proof of `pieces_with`: that the spells meet just the material that had the problem.
part of sensor_limits

spec fn Spell.reaches(self, watch: Watch, position: Int) -> Bool {
  match watch.place {
    :inlet => watch.flow.flowed(@from) <= position - watch.capacity < watch.flow.flowed(@to)
    :inside => 0 <= position - watch.capacity < watch.flow.flowed(@to)
      and watch.flow.flowed(@from) <= position
    :outlet => watch.flow.flowed(@from) <= position < watch.flow.flowed(@to)
  }
}

spec fn Spell.strikes(self, watch: Watch, position: Int) -> Bool {
  @is_spike and watch.starts_to_pass(position, @from)
}

spec fn Watch.is_in_spells(self, spells: [Spell], problem: Problem, stretch: Size) -> Bool {
  if @spell_in(stretch, problem) is some(own) {
    any spell in spells {
      spell.from <= own.from and own.to <= spell.to and spell.is_spike == own.is_spike
    }
  }
}

spec fn Watch.unforgiven_spell(self, problem: Problem, stretch: Size) -> Spell? {
  if stretch > @series.readings.size
      or problem != :unknown and is_forgiven(@sensor, @series, stretch - 1) {
    return none
  }

  @spell_in(stretch, problem)
}

// The spell is that of one stretch, or each of its ticks is in that of some stretch.
spec fn Spell.is_real(self, watch: Watch, problem: Problem) -> Bool {
  (@from < @to or any stretch: Size { watch.unforgiven_spell(problem, stretch) == self })
    and every time in @from..@to {
      any stretch: Size {
        watch.unforgiven_spell(problem, stretch) is some(own) and own.from <= time < own.to
      }
    }
}

// These are just the spells of the stretches, some of which may have been joined.
spec fn Watch.has_spells(self, problem: Problem, spells: [Spell]) -> Bool {
  (every spell in spells { spell.is_real(self, problem) })
    and every stretch in 0..@series.readings.size + 1 {
      problem != :unknown and is_forgiven(@sensor, @series, stretch - 1)
        or @is_in_spells(spells, problem, stretch)
    }
}

proof fn spells_give_whole_bits(watch: Watch, problem: Problem, spells: [Spell], position: Mass) {
  require watch.has_spells(problem, spells) and watch.capacity > 0
  claim (any spell in spells { spell.reaches(watch, position) })
    == any stretch: Size { watch.meets(problem, position, stretch) }

  prove every stretch: Size {
    if watch.meets(problem, position, stretch) {
      any spell in spells { spell.reaches(watch, position) }
    }
  } by {
    if watch.meets(problem, position, stretch) {
      in_a_spell(watch, problem, position, stretch, spells)
    }
  }

  if spells.first_where(each => each.reaches(watch, position)) is some(spell) {
    spell_was_met(watch, problem, position, spell)
  }
}

proof fn in_a_spell(watch: Watch, problem: Problem, position: Int, stretch: Size, spells: [Spell]) {
  require watch.meets(problem, position, stretch)
  require watch.is_in_spells(spells, problem, stretch)
  claim any spell in spells { spell.reaches(watch, position) }

  meter.flowed_near(watch.flow, watch.flow.runs.size, last_tick)
  meter.flowed_near(watch.flow, watch.flow.runs.size, last_tick + 1)
  if watch.spell_in(stretch, problem) is some(own)
      and spells.first_where(each => each.from <= own.from and own.to <= each.to) is some(spell) {
    prove every time in own.from..=own.to {
      watch.flow.flowed(spell.from) <= watch.flow.flowed(time) <= watch.flow.flowed(spell.to)
    }
  }
}

proof fn spell_was_met(watch: Watch, problem: Problem, position: Mass, spell: Spell) {
  require spell.is_real(watch, problem) and watch.capacity > 0
  claim if spell.reaches(watch, position) {
    any stretch: Size { watch.meets(problem, position, stretch) }
  }

  if spell.reaches(watch, position) {
    meter.flowed_is_bounded(watch.flow, spell.to)
    meter.flowed_never_falls(watch.flow, spell.from, spell.to)
    spec arrival =
      watch.flow.tick_of(if watch.place == :outlet { position } else { position - watch.capacity })
    spec time = max(arrival, spell.from)
    meter.in_order(watch.flow, arrival, spell.to)
    meter.flowed_never_falls(watch.flow, arrival + 1, time + 1)
    prove every stretch: Size {
      if watch.unforgiven_spell(problem, stretch) is some(own)
          and (own.from <= time < own.to or own == spell) {
        watch.meets(problem, position, stretch)
      }
    }
  }
}

// A reading that's taken as a bit starts to pass either holds for all of that bit, or is a spike.
proof fn spikes_give_the_rest(watch: Watch, problem: Problem, spells: [Spell], position: Mass) {
  require watch.has_spells(problem, spells)
  require watch.sensor.low is not none or watch.sensor.high is not none
  claim (any spell in spells { spell.strikes(watch, position) })
    == (watch.is_read_at(problem, position) and not watch.is_in_whole_bit(problem, position))

  prove every at in 0..watch.series.readings.size {
    if watch.is_read_beyond(problem, position, at) {
      watch.is_in_whole_bit(problem, position) == watch.series.is_known(at + 1)
        and (watch.series.is_known(at + 1)
          or any spell in spells { spell.strikes(watch, position) })
    }
  } by {
    if watch.is_read_beyond(problem, position, at) {
      held_unless_a_gap_follows(watch, problem, position, at)
    }
  }

  if spells.first_where(each => each.strikes(watch, position)) is some(spike) {
    prove spike.is_real(watch, problem)
  }
}

proof fn held_unless_a_gap_follows(watch: Watch, problem: Problem, position: Int, at: Size) {
  require watch.is_read_beyond(problem, position, at)
  claim watch.is_in_whole_bit(problem, position) == watch.series.is_known(at + 1)

  spec taken = watch.series.readings[at].time
  prove every time: Tick {
    if watch.is_at(position, time) { time == taken }
  } by {
    meter.in_order(watch.flow, time, taken + 1)
  }

  prove every stretch: Size {
    if watch.series.is_in_stretch(taken, stretch) { stretch == at + 1 }
  }
}
