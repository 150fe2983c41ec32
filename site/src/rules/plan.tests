// The same marks with other wheels. Only this module can build a plan by hand.
pub fn with_wheels(plan: Plan, wheels: [Weight]) -> Plan { Plan { ..plan, wheels } }
