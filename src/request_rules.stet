// The terms in which requests.stet's claims are written.
part of requests

spec fn says(notes: [EffectNote], effect: Effect, date: time.Date, month: Month) -> Bool {
  any note in notes {
    note.effect == effect and note.date == date and note.holds_for.has(month)
  }
}

spec fn is_found(findings: [Finding], effect: Effect, date: time.Date, month: Month) -> Bool {
  any finding in findings {
    finding.effect == effect and finding.date == date and finding.month == month
  }
}

spec fn has_effect(day: LateDay, offset: Int?, effect: Effect) -> Bool {
  opaque

  (suits, suits_alone) = match offset {
    some(asked) => (day.would_suit(asked), day.would_suit_alone(asked))
    none => (false, any other: Int { day.would_suit_alone(other) })
  }

  match effect {
    :moved => suits
    :blocked => suits_alone and not suits
    :still_late => not suits_alone
    :loses_suhoor | :loses_sleep => false
  }
}

// Each late day is on the one line that's true of it, and no other day is on those three lines.
spec fn tells_of_days(notes: [EffectNote], days: [LateDay], offset: Int?, months: [Month]) -> Bool {
  opaque

  every month in months {
    every date: time.Date, effect: Effect {
      if effect is :moved | :blocked | :still_late {
        says(notes, effect, date, month) == any day in days {
          day.month == month and day.date == date and has_effect(day, offset, effect)
        }
      }
    }
  }
}

// No cost is hidden or made up, and no loss of sleep is understated.
spec fn tells_of_costs(notes: [EffectNote], all_costs: [Cost], months: [Month]) -> Bool {
  opaque

  (every month in months {
    every date: time.Date {
      says(notes, :loses_suhoor, date, month) == (any cost in all_costs {
        cost.month == month and cost.date == date and cost.loses_suhoor
      })
        and says(notes, :loses_sleep, date, month) == (any cost in all_costs {
          cost.month == month and cost.date == date and cost.lost_sleep_minutes > 0
        })
    }
  })
    and every note in notes {
      every cost in all_costs {
        if note.effect == :loses_sleep and note.date == cost.date and cost.lost_sleep_minutes > 0 {
          cost.lost_sleep_minutes <= note.lost_sleep_minutes
        }
      }
    }
}

spec fn marks_certainty(notes: [EffectNote], months: [Month]) -> Bool {
  every note in notes {
    note.is_certain == months.all(month => note.holds_for.has(month))
  }
}
