// Steps sound energy through the rooms, walls and floors of a building, for a program in C.

import ./plan { BadPlan, Plan }

// Fails with the first mistake in the plan.
export fn check(plan: Plan) fails BadPlan { plan.check() }
