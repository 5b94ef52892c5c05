// The shape whose origins are open.
import ./tenants { Tenant, slot_of, tenant_of }

var chosen: Tenant? = none

pub live slot: Int? = if @chosen is some(shape) { slot_of(shape) } else { none }

pub fn open(place: Int) { @chosen = tenant_of(place) }
pub fn close() { @chosen = none }

// Once a shape has left, its dialog doesn't come back if it does.
task close_for_good {
  restart on @slot

  if @slot is none { close() }
}
