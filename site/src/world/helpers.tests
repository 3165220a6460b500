// What the tests of the simulated bank share.
import ../rules/services { Service }
import ./bank { Order }

// A generated order, and how long to play on after it.
pub data Step { service: Service, order: Order, hours_after: u8 }
