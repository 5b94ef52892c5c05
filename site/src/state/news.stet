// What the caption says has just happened, for as long as that's still true.
import ../rules/bowl { Growth }
import ../rules/drawing { Drawing }
import ../rules/lessons { Sunken }
import ./shelf
import ./storeroom
import ./tenants { Tenant, slot_of }

// A growth has the place that its shape arrived in, and `fresh` has the place that it's in now.
pub type News =
  | nothing
  | learned(shape: Tenant, growth: Growth)
  | returned(shape: Tenant, growth: Growth)
  | sank(Sunken)
  | rubbing_out(Drawing)
  | rubbed_out(Drawing)
  | seen_before
  | dreamed(count: Int)
  | poured(first_hue: Int, second_hue: Int)

var told = News.nothing
var losses_seen = 0

// The place of the shape that has just arrived.
pub live fresh: Int? = match @told {
  :learned(shape, _) | :returned(shape, _) => slot_of(shape)
  else => none
}

// These are all the ways that news lapses or changes once it's told.
pub live current: News = match @told {
  // It may be of the change that was lost.
  _ if storeroom.losses != @losses_seen => :nothing
  :learned(_, _) | :returned(_, _) if @fresh is none => :nothing
  :sank(shape) if not shelf.bowl.deep.has(shape) => :nothing
  :rubbing_out(drawing) | :rubbed_out(drawing) if shelf.bowl.remembers(drawing) => :nothing
  // A reload would bring the drawing back until the bowl is saved.
  :rubbing_out(drawing) if storeroom.is_saved => :rubbed_out(drawing)
  else => @told
}

pub fn tell(news: News) { @told = news }

// Makes any lapse or change final, so that old news doesn't come back if its shape does.
pub fn settle() {
  @told = @current
  @losses_seen = storeroom.losses
}
