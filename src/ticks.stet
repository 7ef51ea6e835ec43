// The order in which things were added to carts and removed from them.
import sql { Row }

// A number from the database's one counter. A later action has a larger one, whichever device or
// server it came through, so no clocks are compared and two actions never tie.
pub type Tick = distinct Int
pub Tick is Row
