part of statements

// A statement as it's written in JSON, which is its own fields and then `provisional`.
//
// A Statement works that out from its days, so that the two can't disagree, but JSON can only write
// a field. Nor can this type just hold a Statement, which would be written as this type again. So a
// new field of Statement has to be added here, with a default for older files, and to both
// conversions below.
data SavedStatement {
  policy: Text,
  area_ha: Area,
  sum_insured: Amount,
  sowing: Sowing,
  phases: List<PhaseStatement>,
  due_per_ha: Amount,
  paid_per_ha: Rate,
  farm_minimum: Amount = 0,  // Older statements lack this and `top_up`.
  top_up: Amount = 0,
  payout: Amount,
  provisional: Bool?,  // Older statements lack this, so one that's read is judged by its days.
}

pub SavedStatement is Json

pub Statement is StandIn {
  fn stand_in(self) -> SavedStatement {
    SavedStatement {
      policy: @policy,
      area_ha: @area_ha,
      sum_insured: @sum_insured,
      sowing: @sowing,
      phases: @phases,
      due_per_ha: @due_per_ha,
      paid_per_ha: @paid_per_ha,
      farm_minimum: @farm_minimum,
      top_up: @top_up,
      payout: @payout,
      provisional: @is_provisional(),
    }
  }

  fn from_stand_in(take saved: SavedStatement) -> Statement? {
    Statement {
      policy: take saved.policy,
      area_ha: saved.area_ha,
      sum_insured: saved.sum_insured,
      sowing: take saved.sowing,
      phases: take saved.phases,
      due_per_ha: saved.due_per_ha,
      paid_per_ha: saved.paid_per_ha,
      farm_minimum: saved.farm_minimum,
      top_up: saved.top_up,
      payout: saved.payout,
    }
  }
}
