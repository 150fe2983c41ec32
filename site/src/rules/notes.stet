// What the player writes in pencil. A rack knows nothing of it, so no verdict or hint can read it.
import ./balance { Weight }
import ./plan { Plan }

// This weight might go in this space.
pub data Note { spot: Size, weight: Weight }

pub fn Note.fits(self, plan: Plan) -> Bool {
  @spot < plan.side * plan.side and plan.wheels.has(@weight)
}
